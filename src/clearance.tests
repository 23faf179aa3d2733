import ../tests/shorthand
import ./decoder
import ./plan { plan_as_simple }
import ./span { Passes }
import ./translation { Allowance }
import ./usage { Usage }

// Whether a loop from 0 is cleared by its spans alone. `out` is 40 bytes by 10 rows, and the memory
// is 256 bytes.
fn is_cleared(passes: Passes, body: Str) -> Bool {
  code = "target out; memory 256; param int n; int a b i; for i, 0, n; {body}; end"
  program = decoder.decode(shorthand.bytecode(code), 256)
  var allowance = Allowance(program)
  planned = plan_as_simple(program, Usage(program), program.loops.size - 1, edit allowance)
  targets = [Frame { start: 7, width: 40, height: 10, stride: 100 }]
  var forecast = Forecast()
  spaces = Spaces(program.header, [], targets)
  grid = Grid { rows: 1, columns: passes }
  forecast.foresee(planned, planned.value_count, program.header.registers, spaces)
    and forecast.bound(planned, grid)
    and forecast.locate(planned, grid, spaces)
}

test "a span may reach the last byte or row, and no further" {
  (passes, body) = each(
    (40, "store8 0, out[i, 0]"),
    (37, "store32 0, out[i, 9]"),
    (39, "load8 a, out[i + 1, 0]"),
    (10, "store8 0, out[0, i]"),
    (10, "shl a, i, 2; store32 0, out[a, i]"),
    (40, "sub a, 39, i; store8 0, out[a, 0]"),
    (14, "store8 0, out[a, 0]; add a, a, 3"),
    (13, "add a, a, 3; store8 0, out[a, 0]"),
    (80, "shr a, i, 1; store8 0, out[a, 0]"),
    (40, "width a, out; sub a, a, i; store8 0, out[a - 1, 0]"),
  )

  expect is_cleared(passes, body) and not is_cleared(passes + 1, body)
}

test is_cleared {
  // A table has to have an entry for every byte, unless the index is narrowed.
  9, "load8 a, out[i, 0]; load8 a, memory[a]"       => true
  9, "load8 a, out[i, 0]; load8 a, memory[a + 1]"   => false
  9, "load16 a, out[i, 0]; load8 a, memory[a]"      => false
  9, "load32 a, out[i, 0]; bit_and a, a, 255; load8 a, memory[a]" => true
  9, "load32 a, out[i, 0]; min a, a, 255; load8 a, memory[a]" => false

  // These begin and end at column 0, and overflow on the way.
  5, "mul a, i, 0x40000000; store8 0, out[a, 0]"    => false
  3, "shl a, i, 31; store8 0, out[0, a]"            => false
  1, "store8 0, out[-2147483648 - 2147483648, 0]"   => false

  // This overflows too, but every address that it makes is inside.
  9, "add a, i, 0x7fffffff; sub a, a, 0x7fffffff; store8 0, out[a, 0]" => true

  // A divisor that may be zero could fault.
  9, "div a, 1, b"                                  => false
  9, "sub a, i, 8; div b, b, a"                     => false
  9, "load8 a, out[i, 0]; rem a, 9, a"              => false
  9, "load8 a, out[i, 0]; add a, a, 1; rem a, 9, a" => true
}

test "both sides of a select have to be inside" {
  body = "bool p; lt p, i, 3; select a, p, {each("i, 7", "7, i")}; store8 0, out[a, 0]"
  expect is_cleared(40, body) and not is_cleared(41, body)
}

test "a short loop is only unrolled if its limit can't wrap" {
  body = "add a, i, 0x7ffffff0; add b, a, 3; for a, a, b; end"
  expect is_cleared(13, body) and not is_cleared(14, body)
}

test "an access under an `if` has to be inside, even on the passes that skip it" {
  body = "bool p; lt p, i, 3; if p; store8 0, out[i, 0]; end"
  expect is_cleared(40, body) and not is_cleared(41, body)
}
