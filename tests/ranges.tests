// Checks LOOPS.md's rule for which indexes and divisors can be worked out in advance.
import random { Rng }
import ../pixelbox { Frame }
import ./profiles { Setup, report_of }

// Whether a loop of 16 passes is cleared, on a photo that's this wide.
fn is_cleared(body: Str, width: Int = 16) -> Bool {
  code = "memory 256; int a; float f; move f, 0.0; for x, 0, 16; {body}; store8 v, out[x, 0]; end"
  entry = copy report_of(code, Setup { photo: Frame(width, 1) }).loops[0]
  entry.findings.is_empty() and entry.checked == 0
}

const pixel = "load8 v, photo[x, 0]"
const halved = "{pixel}; to_float f, v; fmul f, f, 0.5; to_int v, f"

test "what comes from a float has no range, until it's clamped" {
  expect not is_cleared("{halved}; load8 v, memory[v]")
  expect is_cleared("{halved}; max v, v, 0; min v, v, 255; load8 v, memory[v]")
  stepped = "to_int a, f; fadd f, f, 0.5"
  expect not is_cleared("{stepped}; load8 v, photo[a, 0]")
  expect is_cleared("{stepped}; max a, a, 0; min a, a, 15; load8 v, photo[a, 0]")
}

test "a range doesn't know that a divisor is odd, or was tested" {
  expect not is_cleared("{pixel}; bit_or v, v, 1; div v, 255, v")
  expect not is_cleared("{pixel}; eq c, v, 0; select v, c, 1, v; div v, 255, v")
  expect is_cleared("{pixel}; max v, v, 1; div v, 255, v")
}

test "an index that depends only on the counter is computed outright, but a divisor isn't" {
  scaled = "to_float f, x; fmul f, f, 0.5; to_int a, f; add a, a, 1"
  expect is_cleared("{scaled}; load8 v, photo[a, 0]")
  expect not is_cleared("{scaled}; div v, 255, a")
  expect not is_cleared("{scaled}; {pixel}; shr v, v, 7; add a, a, v; load8 v, photo[a, 0]")
}

test "a crop's edges run checked under an `if`, and are cleared with `select`" {
  edges = [("min", "left", "x"), ("max", "right", "x"), ("min", "top", "y"), ("max", "bottom", "y")]
  guarded = edges.map(((pick, edge, at)) => "{pick} {edge}, {edge}, {at}").join(";")
  chosen = edges.map(((pick, edge, at)) => "select s, c, {at}, {edge}; {pick} {edge}, {edge}, s")
  (body, expected) = each(("if c; {guarded}; end", false), (chosen.join(";"), true))
  report = report_of(
    "int left right top bottom; for y, 0, 4; for x, 0, 16; load8 v, photo[x, y]; lt c, 200, v;"
      + "{body}; end; end; {edges.map(((_, edge, _)) => "store8 {edge}, out[0, 0]").join(";")}"
  )

  inner = try report.loops.first_where(entry => entry.instruction == 1)
  expect (inner.checked == 0) == expected
}

// Instructions that set `v`, and the range that the rule gives it, if there's one.
data Index { code: Text, range: (Int, Int)? }

fn origin(edit rng: Rng) -> Index {
  (code, range): (Text, (Int, Int)?) = match rng.below(6) {
    0 => ("move v, x", (0, 15))
    1 => ("move v, a; sub a, a, 3", (-45, 0))
    2 => (halved, none)
    3 => ("load32 v, photo[0, 0]", none)
    else => (pixel, (0, 255))
  }

  Index { code, range }
}

fn Index.changed(self, edit rng: Rng) -> Index {
  by = 1 + rng.below(7)
  (low, high) = @range
    else return Index { code: "{@code}; max v, v, {-by}; min v, v, 99", range: (-by, 99) }

  (line, range) = match rng.below(11) {
    0 => ("add v, v, x", (low, high + 15))
    1 => ("sub v, {by}, v", (by - high, by - low))
    2 => ("mul v, v, {-by}", (-by * high, -by * low))
    3 => ("div v, v, {by}", (low / by, high / by))
    4 => ("shr v, v, {by}", (low >> by, high >> by))
    5 => ("min v, v, {by}", (min(low, by), min(high, by)))
    6 => ("lt c, v, 0; select v, c, {by}, v", (min(low, by), max(high, by)))
    7 => ("bit_and v, v, {by}", (0, by))
    8 if low >= 0 => ("rem v, v, {by}", (0, by - 1))
    9 if low >= 0 => ("bit_or v, v, {by}", (0, (1 << u32(max(high, by)).bit_width()) - 1))
    else => ("max v, v, {by}", (max(low, by), max(high, by)))
  }

  Index { code: "{@code}; {line}", range }
}

test "a loop is cleared whenever the rule's range is safe" (seed: u32) {
  var rng = random.new(seed)
  var index = origin(edit rng)
  for _ in 0..=rng.below(4) { index = index.changed(edit rng) }
  trace(index.code)
  (low, high) = try index.range
  place = "photo[v {if low > 0 { "-" } else { "+" }} {low.abs()}, 0]"
  expect is_cleared("{index.code}; load8 v, {place}", max(high - low + 1, 16))
  expect low <= 0 <= high or is_cleared("{index.code}; div v, 255, v")
}
