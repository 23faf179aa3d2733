import ../assembler
import ./decoder
import ./window { Frame }

const passes = 40

// How many passes of a loop are run by the one check as it's entered. A host can't always tell,
// since `LoopCounts` is the same for rows that are cleared together and one by one.
fn passes_cleared(body: Str) -> Size {
  text = "target out; int x c m a v; bool p; for x, 0, {passes}; {body}; end"
  program = decoder.decode(assembler.assemble(text.replace(";", "\n")).bytes, 0)
  plans = Plans(program)
  outer = plans.by_loop[program.loops.size - 1]
  targets = [Frame(1000, 50)]
  var fast = FastLoops(plans), registers = copy program.header.registers
  var spaces = Spaces(program.header, [], targets), canvas = List.filled(50_000, u8(0))
  fast.enter(outer, passes, 1_000_000, edit registers, edit spaces, edit canvas).passes
}

test "a loop whose span is inside is cleared whole, whatever the count of a short loop in it" {
  count = each(0..=16)
  short_loop = each("for c, 0, {count}", "move m, {count}; for c, 0, m")
  (before, inside) = each(
    // Its passes are apart, or they overlap, or they all go to the same bytes.
    ("", "store8 x, out[c, x]"),
    ("", "add a, x, c; store8 x, out[a, 0]"),
    ("", "store8 x, out[c, 0]"),
    // It stores to what was loaded before it.
    ("load8 v, out[x, 0]", "store8 v, out[x, c]"),
    // It hands a register along.
    ("move v, x", "mul v, v, 3; store8 v, out[0, c]"),
    // A divisor's span has 0, though it never is.
    ("", "shl a, c, 1; sub a, a, 5; div v, x, a; store8 v, out[c, x]"),
    // A column has to be measured, and depends on both counters.
    ("float f", "add a, x, c; to_float f, a; fmul f, f, 1.5; to_int a, f; store8 x, out[a, x]"),
  )

  expect passes_cleared("{before}; {short_loop}; {inside}; end") == passes
}
