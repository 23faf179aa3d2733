// Makes up loops of rows whose passes each need an earlier one. If every row keeps to its own
// pixels, one check has to clear them all, and they have to run side by side.
import random { Rng }
import ../pixelbox { LoopReport }
import ./cases { Case, Layout, Rectangle, one_row }
import ./comparison
import ./writer { Chooser, Writer }

// `j` counts the rows and `i` the passes. `y` is the row's line of pixels, which may go down the
// picture, and `d` is what's handed along. A line has `margin` more pixels at each end.
type FilterWriter {
  rng: Rng,
  strays: Bool,
  lines: List<Text> = [],
  pitch: Int = 0,
  margin: Int = 0,
  length: Int = 0,
  goes_down: Bool = false,
}

FilterWriter is Chooser, Writer {
  fn below(edit self, count: Int) -> Int { @rng.below(count) }
  fn add_lines(edit self, lines: [Text]) { @lines.extend(lines) }
}

// If it `strays`, some accesses go to a line nearby, or through a target that overlaps.
pub fn generate(seed: u32, rows: Size, passes: Size, strays: Bool) -> Case {
  var writer = FilterWriter { rng: random.new(seed), strays }
  writer.pitch = writer.pick([1, 1, 1, 2, 3, 4, 4])
  writer.margin = writer.pick([1, 1, 2, 4, 15, 16, 60, 61, 64])
  writer.length = passes + 2 * writer.margin
  writer.goes_down = writer.one_in(4)
  writer.nest(rows)

  (across, height) = if writer.goes_down {
    (rows + 2, writer.length)
  } else {
    (writer.length, rows + 2)
  }

  width = across * writer.pitch
  stride = width + writer.pick([0, 0, 3])
  out = Rectangle { start: stride, width, height, stride }
  layout = Layout {
    photo: out,
    out,
    other_shift: writer.pick([1, -1, writer.pitch, width / 2, stride - 1, stride, -stride]),
    report: out,
    picture_size: stride * (height + 2),
    canvas_size: stride * (height + 2),
  }

  Case { ..layout.fill(edit writer.rng), lines: writer.lines, fuel: 1 << 30 }
}

fn FilterWriter.nest(edit self, rows: Size) {
  @write("for j, 0, {rows}; {if @one_in(5) { "sub y, {rows}, j" } else { "add y, j, 1" }}")
  @start("d")
  @start("c")
  @write("for i, {@margin}, {@length - @margin}")
  @write(if @one_in(5) { "sub n, {@length - 1}, i" } else { "move n, i" })
  if @one_in(6) {
    @write("to_float f, n; fmul f, f, 0.5; to_int a, f")
    @access("load", "a", "photo", "a")
  } else {
    @access("load", "a", @word(["photo", "photo", "out"]), "n")
  }

  for _ in 0..=@rng.below(2) { @tie() }
  is_skipped = @one_in(8)
  if is_skipped { @write("lt p, a, 99; if p") }
  @access("store", "a", "out", "n")
  if is_skipped { @write("end") }
  if @one_in(8) { @access("load", "d", "out", "n") }
  @write("end; end")
}

// Sets a register as a row begins.
fn FilterWriter.start(edit self, to: Str) {
  if @one_in(4) { return @write("move {to}, {@word(["0", "j"])}") }
  @access("load", to, @word(["photo", "out"]), "{@pick([0, @margin, @length - 1])}")
  match @rng.below(8) {
    0 => @write("lt p, {to}, 99; if p; add {to}, {to}, j; end")
    1 => @write("bit_and {to}, {to}, 255; add {to}, {to}, 1; div {to}, 9999, {to}")
    2 => {
      @write("bit_and {to}, {to}, 7")
      @access("load", to, "photo", to)
    }
    else => {}
  }
}

// Mixes something from an earlier pass into `a`.
fn FilterWriter.tie(edit self) {
  match @rng.below(9) {
    0 => @write("add d, d, a; shr d, d, 1; move b, d")
    1 => @write("add b, c, d; move c, d; move d, a")
    2 => @write("move b, c; move c, d; move d, b")
    3 => {
      @access("load", "b", "out", "0")
      @access("store", "a", "out", "0")
    }
    4 => {
      @write("bit_and b, d, 7")
      @access("load", "b", if @goes_down { "photo" } else { "out" }, "b")
    }
    else => {
      @write("add b, n, {@pick([-1, -@margin, -@margin, @margin])}")
      @access("load", "b", "out", "b")
    }
  }

  @write("add a, a, b")
}

// Loads or stores some part of a pixel of the line.
fn FilterWriter.access(edit self, verb: Str, register: Str, space: Str, pixel: Str) {
  size = if @pitch == 3 or @one_in(4) { 1 } else { @pitch }
  @write("add u, y, {if @strays and @one_in(8) { @pick([1, -1]) } else { 0 }}")
  (column, row) = if @goes_down { ("u", pixel) } else { (pixel, "u") }
  window = if @strays and space == "out" and @one_in(4) { "other" } else { space }
  @write("mul x, {column}, {@pitch}")
  @write("{verb}{8 * size} {register}, {window}[x + {@rng.below(@pitch - size + 1)}, {row}]")
}

fn expect_fast(case: Case) {
  report = case.report()
  expect report.loops == [LoopReport { instruction: 0, fast: report.fuel_used - 1 }]
}

test "rows that keep to their own pixels are wholly fast" (seed: u32) {
  (rows, passes) = each((40, 150), (270, 17))
  case = generate(seed, rows, passes, strays: false)
  comparison.compare_with_checked(case.routine(), case)
  expect_fast(case)
}

test "so is each of some fixed ones, so that a loss can't slip through by luck" {
  expect_fast(generate(u32(each(0..300)), 40, 70, strays: false))
}

test "rows that may collide end as the model says" (seed: u32) {
  comparison.compare_with_model(generate(seed, each(3, 33), 17, strays: true))
}

test "and long ones end as they do when they're checked" (seed: u32, choice: u32) {
  plain = generate(seed, 40, 150, strays: true)
  case = each(plain, plain.with_parameters(choice))
  comparison.compare_with_checked(case.routine(), case)
}
