// Splitting a picture's bytes into a few long rows shouldn't slow a filter down. This times each
// kind of filter on many numbers of rows, and fails if one takes longer than on a single row.
import pixelbox { Extent, Frame, Routine, Source }
import ../tests/shorthand

const size = 400_000

// This allows for noise. A run that's too slow is timed again, in case the machine was busy.
const max_slowdown = 1.5
const tries = 20

// Each makes `v` from the pixel in `v`, and from an earlier pass.
fn filters() -> List<(Text, Text)> {
  ties: List<(Text, Text)> = [
    ("smoothing", "add u, u, v; shr u, u, 1; move v, u"),
    ("a dither", "add u, u, v; lt c, u, 128; select v, c, 0, 255; sub u, u, v"),
    ("a total", "add u, u, v; move v, u"),
    ("two registers", "move b, v; add v, a, u; move a, u; move u, b"),
    ("an earlier byte", "load8 u, out[x - 1, y]; add v, v, u"),
    ("a long chain", "{"mul u, u, u; bit_xor u, u, v;".repeat(10)} move v, u"),
    ("a skipped chain", "lt c, v, 0; if c; {"mul u, u, v;".repeat(9)} end; add v, v, u"),
  ]

  arithmetic = "mul v, v, v; bit_xor v, v, 5;".repeat(10)
  preludes: List<(Text, Text)> = [
    ("", ""),
    ("a lookup and ", "load8 v, memory[v]"),
    ("arithmetic and ", arithmetic),
    ("a total, arithmetic and ", "add t, t, v; move v, t; {arithmetic}"),
  ]

  preludes.flat_map(((before, prelude)) => {
    ties.map(((name, tie)) => (before + name, "{prelude}; {tie}"))
  })
}

fn load(filter: Str) -> Routine {
  text = "source photo; target out; memory 256; int w h x y v u a b t; bool c;"
    + "width w, out; height h, out; for y, 0, h; move u, 0; move a, 0; move t, 0; for x, 1, w;"
    + "load8 v, photo[x, y]; {filter}; store8 v, out[x, y]; end; end"
  shorthand.load(text, 256)
}

fn seconds(routine: Routine, rows: Extent, pixels: [u8], edit canvas: [u8]) -> F64 {
  frame = Frame(size / rows, rows)
  start = Clock.monotonic()
  _ = routine.run([Source { bytes: pixels, frame }], edit canvas, [frame], 1 << 40)
  (Clock.monotonic() - start).float_seconds()
}

fn slowdown(routine: Routine, rows: Extent, pixels: [u8], edit canvas: [u8]) -> F64 {
  var least = F64.infinity()
  for _ in 0..tries {
    alone = seconds(routine, 1, pixels, edit canvas)
    least = min(least, seconds(routine, rows, pixels, edit canvas) / alone)
    if least <= max_slowdown { break }
  }

  least
}

fn main() -> u8 {
  pixels = List.filled_by(size, at => u8.wrap(at * at / 7))
  var canvas = copy pixels, results = List<(F64, Text)>()
  for (name, filter) in filters() {
    routine = load(filter)
    for rows in [2, 3, 4, 5, 6, 8, 12, 20, 32] {
      results.push((slowdown(routine, rows, pixels, edit canvas), "{name}, in {rows} rows"))
    }
  }

  results.sort_by(((ratio, _)) => -ratio)
  for (ratio, name) in results.first_items(10) {
    Console.print("{ratio.to_fixed(1)} times as long: {name}")
  }

  too_slow = results.count(((ratio, _)) => ratio > max_slowdown)
  Console.print("{too_slow} of {results.size} are too slow")
  u8(Int(too_slow > 0))
}
