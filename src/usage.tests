import ../tests/shorthand
import ./decoder

const names: List<Text> = ["a", "b", "i", "j", "n"]

// The registers that the loop over `i` writes, and that are live as one of its passes ends.
fn kept(code: Str) -> Text { kept_as("int", code) }

fn kept_parameters(code: Str) -> Text { kept_as("param int", code) }

fn kept_as(declaration: Str, code: Str) -> Text {
  text = "memory 4; {declaration} {names.join(" ")}; bool p; {code}"
  program = decoder.decode(shorthand.bytecode(text), 4)
  number = program.loops.find_where(counted => counted.counter == 2) else panic("there's no loop")
  usage = Usage(program).by_loop[number]
  usage.writes.registers.list()
    .filter(r => usage.live_after_pass().has(r))
    .map(r => names[r])
    .join(" ")
}

test kept {
  "for i, 0, 9; move a, i; move b, a; end"                                       => ""
  "for i, 0, 9; move b, a; move a, i; end"                                       => "a"
  "for i, 0, 9; move a, i; move b, a; end; return b"                             => "b"
  "for i, 0, 9; move a, i; end; move a, 1; return a"                             => ""
  "for i, 0, 9; move a, i; end; if p; move a, 1; end; return a"                  => "a"
  "for i, 0, 9; move a, i; end; if p; move a, 1; else; move a, 2; end; return a" => ""
  "if p; for i, 0, 9; move a, i; end; else; return a; end"                       => ""
  "if p; for i, 0, 9; move a, i; end; else; move a, 1; end; return a"            => "a"

  // A loop may make no pass, unless its count is a constant.
  "width n, memory; for i, 0, 9; move a, i; end; for j, 0, n; move a, 1; end; return a" => "a"
  "for i, 0, 9; move a, i; end; for j, 0, 3; move a, 1; end; return a"           => ""

  // The read comes earlier, in a loop around this one.
  "for j, 0, 2; move b, a; for i, 0, 9; move a, i; end; end"                     => "a"
  "while p; move b, a; while p; for i, 0, 9; move a, i; end; end; end"           => "a"
}

test kept_parameters {
  "for i, 0, 9; move a, i; move b, a; end"                                        => "a b"
  "for i, 0, 9; move a, i; move b, a; end; move a, 1"                             => "b"
  "for i, 0, 9; move a, i; end; if p; move a, 1; end"                             => "a"
  "for i, 0, 9; move a, i; end; if p; return 0; end; move a, 1"                   => "a"
  "for j, 0, 2; if p; return 0; end; for i, 0, 9; move a, i; end; end; move a, 1" => "a"
}

test "a constant is a register that nothing sets" {
  text = "param int n; int a b i; move a, 7; for i, 0, 3; end"
  usage = Usage(decoder.decode(shorthand.bytecode(text), 0))
  expect usage.constants[..5] == [none, none, 0, none, 7]
}
