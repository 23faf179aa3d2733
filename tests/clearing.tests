// Checks rule 6 of NOTES.md from both sides. It makes up a simple loop, works out the span of its
// one access by plain arithmetic, and lends it a window that's just large enough, or a little too
// small.
import random { Rng }
import ../pixelbox { Interval, LoopCounts }
import ./cases { Case, Layout, Rectangle, canvas, one_row }
import ./comparison
import ./shorthand
import ./writer { Chooser, Writer }

type Shortfall = no_shortfall | a_column | a_row

// `i` is the counter, and `j` counts the rows if there are any. The lines in `before` and `after`
// go just ahead of the loop and at the end of its body.
type SpanWriter {
  rng: Rng,
  first: Int = 0,
  passes: Int = 0,
  before: List<Text> = [],
  body: List<Text> = [],
  after: List<Text> = [],
}

SpanWriter is Chooser, Writer {
  fn below(edit self, count: Int) -> Int { @rng.below(count) }
  fn add_lines(edit self, lines: [Text]) { @body.extend(lines) }
}

// Sets a register to something that's from 0 to the result. `own` is a spare register.
fn SpanWriter.coordinate(edit self, to: Str, own: Str, most_changes: Size) -> Int {
  var last = @origin(to, own)
  for _ in 0..@rng.below(most_changes + 1) { last = @change(to, last) }
  last
}

fn SpanWriter.origin(edit self, to: Str, own: Str) -> Int {
  pixel = "sub {to}, i, {@first}; load8 {to}, photo[{to} + 0, 0]"
  limit = @pick([0, 5, 15, 40])
  (text, last) = match @rng.below(10) {
    0 => ("move {to}, 0", 0)
    1 => ("sub {to}, i, {@first}", @passes - 1)
    2 => (pixel, 255)
    3 => (
      "{pixel}; mul {to}, {to}, {to}; sub {to}, {to}, 99; max {to}, {to}, 0; min {to}, {to}, {limit}",
      limit,
    )
    4 => ("{pixel}; mul {to}, {to}, i; bit_and {to}, {to}, {limit}", limit)
    5 => ("{pixel}; rem {to}, {to}, {limit + 1}", limit)
    6 => (
      "sub {to}, i, {@first}; to_float f, {to}; fmul f, f, 1.5; to_int {to}, f",
      (@passes - 1) * 3 / 2,
    )
    else => return @stepping(to, own)
  }

  @write(text)
  last
}

// Keeps the coordinate in a register of its own, which gains the same on each pass.
fn SpanWriter.stepping(edit self, to: Str, own: Str) -> Int {
  step = @pick([0, 0, 1, 3, -1, -2])
  last = step.abs() * (@passes - 1)
  @before.push("move {own}, {if step < 0 { last } else { 0 }}")
  @write("move {to}, {own}")
  var updates: List<Text> = [
    "add {own}, {own}, {step}",
    "add {own}, {step}, {own}",
    "sub {own}, {own}, {-step}",
    "add {own}, {own}, {step + 9}; sub {own}, {own}, 9",
    "add {to}, {own}, {step}; move {own}, {to}",
    "mul {to}, d, {step}; add {own}, {own}, {to}",
    "mul {to}, d, {step}; add {own}, {to}, {own}",
  ]

  if step == 0 {
    updates.extend(["move {own}, {own}", "mul {own}, {own}, 1", "if p; add {own}, {own}, 0; end"])
  }

  @after.push(@word(updates))
  last
}

// Each of these takes 0 to one end of the new range, and `last` to the other.
fn SpanWriter.change(edit self, to: Str, last: Int) -> Int {
  by = @pick([1, 2, 3])
  (text, new_last) = match @rng.below(8) {
    0 => ("mul {to}, {to}, {by}", last * by)
    1 => ("shl {to}, {to}, 1", last * 2)
    2 => ("{@word(["shr", "ushr"])} {to}, {to}, {by}", last >> by)
    3 => ("div {to}, {to}, {by}", last / by)
    4 => ("sub {to}, {last}, {to}", last)
    5 => ("add {to}, {to}, 1000; mul {to}, {to}, d; sub {to}, {to}, 1000", last)
    6 => ("lt q, {to}, 1; if q; move {to}, 0; end", last)
    else => ("add {to}, {to}, {by}; sub {to}, {to}, {by}", last)
  }

  @write(text)
  new_last
}

// Returns the routine, and how many times its simple loop is entered.
fn generate(seed: u32, shortfall: Shortfall) -> (Case, Size) {
  var writer = SpanWriter { rng: random.new(seed) }
  writer.passes = writer.pick([8, 9, 16, 40])
  writer.first = writer.pick([0, 0, 7, -3, (1 << 31) - 1 - writer.passes])
  var last_column = writer.coordinate("x", "u", 2)
  last_row = writer.coordinate("y", "v", 0)

  size = writer.pick([1, 2, 4])
  offset = writer.pick([0, 0, 5, -2])
  place = "out[x {if offset < 0 { "-" } else { "+" }} {offset.abs()}, y]"
  access = writer.word(["store{8 * size} i, {place}", "load{8 * size} a, {place}"])
  writer.write("sub x, x, {offset}")
  match writer.rng.below(6) {
    0 => writer.write("sub b, i, {writer.first}; lt p, b, 3; if p; {access}; end")
    1 => {
      short_loop =
        writer.word(["for c, 0, 3", "move b, 3; for c, 0, b", "add b, d, 3; for c, d, b"])
      writer.write("{short_loop}; {access}; add x, x, 1; end")
      last_column += 2
    }
    else => writer.write(access)
  }

  rows = writer.pick([1, 1, 3])
  text = [
    "move d, 1; move n, {writer.first + writer.passes}",
    if rows > 1 { "for j, 0, {rows}" } else { "" },
    writer.before.join(";"),
    "for i, {writer.first}, n",
    writer.body.join(";"),
    "store32 a, report[0 + 0, 0]",
    writer.after.join(";"),
    if rows > 1 { "end; end" } else { "end" },
  ].join(";")

  width = last_column + size - Int(shortfall is :a_column)
  height = last_row + 1 - Int(shortfall is :a_row)
  layout = Layout {
    photo: one_row(0, 40),
    out: Rectangle { start: 4, width, height, stride: width + 1 },
    other_shift: 0,
    report: one_row(0, 4),
    picture_size: 40,
    canvas_size: 4 + (width + 1) * height,
  }

  (Case { ..layout.fill(edit writer.rng), lines: shorthand.lines_of(text), fuel: 100_000 }, rows)
}

fn is_cleared_each_time(seed: u32) -> Bool {
  (case, entries) = generate(seed, :no_shortfall)
  loops = case.run().loops() else return false

  // The loop of rows counts as checked.
  loops.batched + loops.chained == entries and loops.checked == Int(entries > 1)
}

test "a simple loop is cleared each time that it's entered, if its span is inside" (seed: u32) {
  comparison.compare_with_model(generate(seed, :no_shortfall).0)
  expect is_cleared_each_time(seed)
}

test "so is each of some fixed ones, so that a loss can't slip through by luck" {
  for seed in 0..300 { expect is_cleared_each_time(u32(seed)) }
}

test "a loop isn't cleared if its window is a column or a row too small" (seed: u32) {
  (case, _) = generate(seed, each(Shortfall.a_column, :a_row))
  comparison.compare_with_model(case)
  if case.run().loops() is some(loops) { expect loops.batched + loops.chained == 0 }
}

test "its report then gives just the span that plain arithmetic does" (seed: u32) {
  (case, _) = generate(seed, each(Shortfall.a_column, :a_row))
  needed = try generate(seed, :no_shortfall).0.areas.get("out")
  report = case.report()
  blamed = report.loops.flat_map(entry => entry.findings).filter_map(found => {
    if found.reason is :may_be_outside(bytes) and bytes.space == :target(0) { bytes } else { none }
  })

  expect blamed is [bytes]
    and case.lines[bytes.instruction].contains("out[")
    and bytes.columns == Interval { first: 0, last: needed.width - 1 }
    and bytes.rows == Interval { first: 0, last: needed.height - 1 }
}
