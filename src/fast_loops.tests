import ../tests/shorthand
import ./decoder
import ./window { Frame }

const passes = 40

// How many passes of a loop are run by the one check as it's entered. A host can't always tell,
// since `LoopCounts` is the same for rows that are cleared together and one by one.
fn passes_cleared(body: Str) -> Size {
  text = "target out; param int n; int x c m a v; bool p; for x, 0, {passes}; {body}; end"
  program = decoder.decode(shorthand.bytecode(text), 0)
  plans = Plans(program)
  outer = plans.by_loop[program.loops.size - 1]
  targets = [Frame(1000, 50)]
  var fast = FastLoops(plans), registers = copy program.header.registers
  var spaces = Spaces(program.header, [], targets), canvas = List.filled(50_000, u8(0))
  fast.enter(outer, passes, 1_000_000, edit registers, edit spaces, edit canvas).passes
}

test "a loop whose span is inside is cleared whole, whatever the count of a short loop in it" {
  count = each(0..=16)
  short_loop = each("for c, 0, {count}", "move m, {count}; for c, 0, m")
  (before, inside) = each(
    // Its passes are apart, or they overlap, or they all go to the same bytes.
    ("", "store8 x, out[c, x]"),
    ("", "add a, x, c; store8 x, out[a, 0]"),
    ("", "store8 x, out[c, 0]"),
    // It stores to what was loaded before it.
    ("load8 v, out[x, 0]", "store8 v, out[x, c]"),
    // It hands a register along.
    ("move v, x", "mul v, v, 3; store8 v, out[0, c]"),
    // A divisor's span has 0, though it never is.
    ("", "shl a, c, 1; sub a, a, 5; div v, x, a; store8 v, out[c, x]"),
    // A column has to be measured, and depends on both counters.
    ("float f", "add a, x, c; to_float f, a; fmul f, f, 1.5; to_int a, f; store8 x, out[a, x]"),
  )

  expect passes_cleared("{before}; {short_loop}; {inside}; end") == passes
}

test "rows are cleared together, whatever they do with the pixel that they start from" {
  (before, inside) = each(
    ("", "mul v, v, 3; store8 v, out[c, x]"),
    ("lt p, v, 9; if p; add v, v, x; end", "store8 v, out[c, x]"),
    ("", "load8 a, out[v, 0]; add a, a, c; store8 a, out[v, 0]"),
    // A column has to be measured, which runs the steps that start a row too.
    ("float f; add v, v, 1; div v, 9, v", "to_float f, c; to_int a, f; load8 m, out[a, v]"),
  )

  expect passes_cleared("load8 v, out[x, 49]; {before}; for c, 0, 20; {inside}; end") == passes
}

test "rows that write a parameter are cleared together, unless they may skip the write" {
  (body, expected) = each(
    // Its last value can be foreseen.
    ("for n, 0, 20; store8 x, out[n, x]; end", passes),
    ("for c, 0, 20; add n, c, x; store8 n, out[c, x]; end", passes),
    // The last row is left to set it, unless the rows can be unrolled.
    ("for c, 0, 17; load8 n, out[c, x]; end", passes - 1),
    ("for c, 0, 16; load8 n, out[c, x]; end", passes),
    ("load8 n, out[0, 49]; for c, 0, 20; store8 n, out[c, x]; end", passes - 1),
    ("move n, x; for c, 0, 20; mul n, n, 3; store8 n, out[c, x]; end", passes - 1),
    ("for c, 0, 20; lt p, c, x; if p; move n, m; else; move n, c; end; end", passes - 1),
    // The last row may not set it.
    ("for c, 0, 20; lt p, x, c; if p; move n, c; end; end", 0),
    ("lt p, x, 5; if p; move n, x; end; for c, 0, 20; end", 0),
  )

  expect passes_cleared(body) == expected
}
