import ../tests/shorthand
import ./decoder
import ./translation { Allowance, translate }
import ./usage { Usage }

const names: List<Text> = ["n", "a", "b", "i"]

fn body_of(code: Str) -> Body? {
  text =
    "source photo; memory 64; param int n; int a b i; bool p; for i, 0, n; {code}; end; return b"
  program = decoder.decode(shorthand.bytecode(text), 64)
  var allowance = Allowance(program)
  refine(translate(program, Usage(program), program.loops.size - 1, edit allowance) catch _ {
    return none
  })
}

fn formula(graph: Graph, id: Id) -> Text {
  match graph.node(id) {
    :constant(number) => "{number}"
    :input(register) => names[register]
    :column => "pass"
    :carried(register) => "last {names[register]}"
    :running(register, operation, by) =>
      "{operation}(running {names[register]}, {formula(graph, by)})"
    :compute(operation, left, right) =>
      "{operation}({formula(graph, left)}, {formula(graph, right)})"
    :select(condition, yes, no) =>
      "select({[condition, yes, no].map(of => formula(graph, of)).join(", ")})"
    :load(place) => "[{formula(graph, place.column)} + {place.offset}]"
    else => panic("no test has this")
  }
}

// What a pass leaves in `b`.
fn outcome(code: Str) -> Text {
  body = body_of(code) else return "not simple"
  carry = body.carries.first_where(carry => carry.register == 2) else return "unchanged"
  formula(body.graph, carry.last).replace(":", "")
}

test outcome {
  ""                                         => "unchanged"
  "add i, i, 1"                              => "not simple"
  "sub n, n, 1"                              => "not simple"
  "while p; end"                             => "not simple"
  "for a, 0, n; end"                         => "not simple"
  "for a, 0, 17; end"                        => "not simple"
  "for a, 0, 3; add a, a, 1; end"            => "not simple"
  "return a"                                 => "not simple"

  // Constants are folded, and a constant term moves outward.
  "mul b, 6, 7"                              => "42"
  "add b, i, 1; shl b, b, 2; mul b, 3, b"    => "add(mul(pass, 12), 12)"
  "add a, i, 5; sub b, a, i"                 => "5"
  "add a, i, 2; load8 b, memory[a + 1]"      => "[pass + 3]"
  "sub a, i, 3; load8 b, memory[a + 1]"      => "[add(pass, -4) + 2]"
  "add a, i, 2; load8 b, memory[a - 1]"      => "[add(pass, 2) + -1]"

  // What's known of a value's range makes some operations cheaper.
  "load8 b, memory[i]; bit_and b, b, 255"    => "[pass + 0]"
  "load8 b, memory[i]; div b, b, 3"          => "ushr(mul([pass + 0], 171), 9)"
  "load32 b, memory[i]; div b, b, 3"         => "div([pass + 0], 3)"
  "load8 b, memory[i]; shl a, i, 8; bit_or b, b, a" => "add([pass + 0], mul(pass, 256))"
  "load8 b, memory[i]; shl a, i, 7; bit_or b, b, a" => "bit_or([pass + 0], mul(pass, 128))"

  // Short loops are unrolled.
  "move b, i; for a, 1, 4; mul b, b, a; end" => "mul(pass, 6)"
  "add a, i, 2; for b, i, a; end"            => "add(pass, 2)"
  "for b, 5, 2; end"                         => "5"

  // An `if` becomes a choice between values.
  "lt p, i, n; if p; move b, i; else; move b, 7; end" => "select(lt(pass, n), pass, 7)"
  "lt p, i, n; if p; move b, i; end"         => "select(lt(pass, n), pass, last b)"
  "lt p, i, n; if p; add b, b, 1; end"       => "add(running b, select(lt(pass, n), 1, 0))"
  "move b, 1; if true; move b, 2; end"       => "2"

  // A register that gains the same on each pass needn't wait for the pass before.
  "move b, a; add a, 3, a"                   => "add(a, mul(pass, 3))"
  "move b, a; add a, a, 1; add a, a, 2"      => "add(a, mul(pass, 3))"
  "move b, a; sub a, a, n"                   => "sub(a, mul(pass, n))"
  "move b, a; add a, a, 0"                   => "a"
  "load8 a, memory[i]; max b, b, a"          => "max(running b, [pass + 0])"
  "add b, b, i"                              => "add(running b, pass)"
  "move b, a; move a, i"                     => "last a"
  "mul b, b, b"                              => "mul(last b, last b)"
}

test "a value that nothing uses is dropped, unless making it could fault" {
  (code, is_kept) = each(("div a, i, 3", false), ("div a, i, n", true))
  body = try body_of(code)
  expect body.graph.values.any(value => value.node is :compute(:div, ..)) == is_kept
}
