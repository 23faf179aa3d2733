// Makes up routines in the shape of real plug-ins: a loop over columns inside one over rows, with
// short loops, `if`s, clamped or scaled addresses, tables and counts inside. Some of them reach a
// little too far, and some have passes that depend on each other.
import random { Rng }
import ./cases { Case, Layout, Rectangle, memory_size, one_row }
import ./writer { Chooser, Writer }

const ints: List<Text> = ["a", "b", "c", "d"]

// The loops make at most `max_passes` passes in all.
pub fn generate(seed: u32, max_passes: Size, min_rows: Size = 1) -> Case {
  var writer = NestWriter { rng: random.new(seed) }
  writer.columns =
    writer.pick([1, 7, 8, 9, 15, 16, 16, 17, 31, 32, 40, 64, 70, 130, 257, 530, 1100])
  writer.columns = min(writer.columns, max_passes / min_rows)
  most_rows = max(1, max_passes / writer.columns)
  writer.rows = writer.pick([1, 2, 3, 9, 16, 17, 33, 40, 70, 130, 270]).clamp(min_rows, most_rows)
  writer.pitch = writer.pick([1, 1, 2, 3, 4, 4, 4, 8, 16])
  writer.out_pitch = writer.pick([1, 1, 2, 3, 4, 4])
  writer.is_careless = writer.one_in(4)
  layout = writer.layout()
  blank = layout.fill(edit writer.rng)
  writer.nest()
  fuel = if writer.one_in(8) {
    writer.rng.below(30 * writer.rows * writer.columns)
  } else {
    1 << 24
  }

  Case { ..blank, lines: writer.lines, fuel }
}

// `j` counts the rows and `i` the columns. A pitch is the bytes from one pixel to the next.
type NestWriter {
  rng: Rng,
  lines: List<Text> = [],
  rows: Int = 0,
  columns: Int = 0,
  pitch: Int = 0,
  out_pitch: Int = 0,
  is_careless: Bool = false,
}

NestWriter is Chooser, Writer {
  fn below(edit self, count: Int) -> Int { @rng.below(count) }
  fn add_lines(edit self, lines: [Text]) { @lines.extend(lines) }
}

fn NestWriter.slip(edit self) -> Int { Int(@is_careless and @one_in(4)) }

fn NestWriter.layout(edit self) -> Layout {
  width = @columns * @pitch - @slip()
  height = @rows - @slip() * @rng.below(@rows)
  photo = Rectangle { start: 2, width, height, stride: width + @pick([0, 0, 3]) }
  out_width = @columns * @out_pitch
  stride = out_width + @pick([0, 0, 1, 5])
  extent = stride * @rows
  Layout {
    photo,
    out: Rectangle { start: 3, width: out_width, height: @rows, stride },
    other_shift: @pick([0, 1, 4, stride, extent, extent]),
    report: one_row(2 * extent + 9, 1400),
    // The photo's buffer ends with its last byte.
    picture_size: 2 + (height - 1) * photo.stride + width,
    canvas_size: 2 * extent + 1420,
  }
}

fn NestWriter.nest(edit self) {
  @write("for i, 0, {memory_size}; mul a, i, 37; store8 a, memory[i + 0, 0]; end")
  @write("width n, out; div n, n, {@out_pitch}; move d, 3; for j, 0, {@rows}")
  if @one_in(8) {
    @write("load8 d, photo[0 + 0, j]")
  } else if not @one_in(6) {
    @write("move d, j")
  }

  @write("for i, 0, {if @one_in(4) { "{@columns}" } else { "n" }}")
  match @rng.below(8) {
    0 => @byte_by_byte()
    1 => @recurrence()
    2 if @pitch >= 3 => @weighted_average()
    else => {
      // A register that isn't set here may be carried from pass to pass.
      for register in ["a", "b", "c"] {
        if not @one_in(12) {
          @write("move {register}, {@word(["0", "2", "i", "j", "d"])}")
        }
      }

      for _ in 0..=@rng.below(4) { @statement(0) }
      @store_pixel()
    }
  }

  @write("end")
  if @one_in(6) {
    @write(@word(["add d, d, 2", "sub d, d, n", "add d, d, a", "store8 d, other[0 + 0, j]"]))
  }

  @write("end")
  for number, register in ints + ["i", "j", "u", "v", "x"] {
    if @one_in(12) { @write("store32 {register}, report[{4 * number} + 1340, 0]") }
  }

  @write(
    "for i, 0, 75; shl x, i, 2; load32 a, memory[x + 0, 0]; store32 a, report[x + 1040, 0]; end"
  )
}

// Does something that depends only on one byte of each pixel.
fn NestWriter.byte_by_byte(edit self) {
  @write("mul x, i, {@pitch}; load8 a, photo[x + {@rng.below(@pitch)}, j]")
  for _ in 0..@rng.below(3) {
    @write(@word([
      "load8 a, memory[a + 0, 0]",
      "sub a, 255, a",
      "shr a, a, 2",
      "lt p, a, 99; if p; add a, a, 7; end",
      "add a, a, n; bit_and a, a, 255",
    ]))
  }

  if @one_in(2) { @count("a") } else { @write("mul x, i, {@out_pitch}; store8 a, out[x + 0, j]") }
}

// Adds up each channel of some pixels, as a blur does.
fn NestWriter.weighted_average(edit self) {
  @write("move a, 0; move b, 2; move c, 0; move d, 0; for u, -2, {@pick([2, 3])}")
  @coordinate("x", "i", "u", @columns - 1)
  @write("mul x, x, {@pitch}; add v, u, 3; mul v, v, {@pick([0, 1, 16, 25, 90])}; add v, v, 1")
  for channel in 0..min(@pitch, 4) {
    total = ints[channel]
    @write("load8 y, photo[x + {channel}, j]; mul y, y, v; add {total}, {total}, y")
  }

  @write("end; div a, a, {@pick([1, 9, 255])}; shr c, c, {@pick([0, 4, 9])}")
  @store_pixel()
}

// Passes a value along each row, as a dither does.
fn NestWriter.recurrence(edit self) {
  @write("mul x, i, {@pitch}")
  @load("a", "photo", @pitch, "j")
  @write(@word([
    "add d, d, a; lt p, d, 128; select a, p, 0, 255; sub d, d, a",
    "move b, d; move d, a; sub a, a, b",
    "add d, d, a; move a, d",
    "bit_xor a, a, d; bit_and a, a, 255; load8 d, memory[a + 1, 0]",
    "lt p, d, a; if p; add d, d, i; else; sub d, d, 1; end; move a, d",
  ]))

  @store_pixel()
}

fn NestWriter.statement(edit self, depth: Int) {
  match @rng.below(if depth < 2 { 16 } else { 11 }) {
    0..=2 => @read_photo("0", "0")
    3 => {
      @write("mul x, i, {@out_pitch}")
      @load(@word(["a", "b", "c"]), @word(["out", "other"]), @out_pitch, "j")
    }
    4..=8 => @calculate()
    9 => @write(
      "bit_and x, {@word(ints)}, {255 + 256 * @slip()}; load{@pick([8, 8, 16, 32])} b, memory[x + 2, 0]"
    )
    10 => if @one_in(3) { @count(@word(ints)) } else { @store_pixel() }
    11..=12 => @branch(depth)
    else => @short_loop(depth)
  }
}

fn NestWriter.branch(edit self, depth: Int) {
  @write("{@word(["lt", "le", "eq", "ne"])} p, {@operand()}, {@operand()}; if p")
  for _ in 0..@rng.below(3) { @statement(depth + 1) }
  if @one_in(2) {
    @write("else")
    @statement(depth + 1)
  }

  @write("end")
}

fn NestWriter.short_loop(edit self, depth: Int) {
  counter = if depth == 0 { "u" } else { "v" }
  passes = @pick([0, 1, 2, 3, 3, 4])
  if @one_in(5) {
    @write(
      "add {counter}, i, {passes}; move y, {counter}; for {counter}, i, y; add a, a, {counter}; end"
    )
    return
  }

  @write("for {counter}, -1, {passes - 1}")
  if @one_in(3) { @statement(depth + 1) } else { @read_photo(counter, @word(["0", counter])) }
  @write("end")
}

// Adds the channels of a pixel that's near this one to some registers.
fn NestWriter.read_photo(edit self, across: Str, down: Str) {
  @coordinate("x", "i", across, @columns - 1)
  @coordinate("y", "j", down, @rows - 1)
  @write("mul x, x, {@pitch}")
  for _ in 0..=@rng.below(4) {
    @load("c", "photo", @pitch, "y")
    if @one_in(3) { @write("mul c, c, {@pick([3, 4, 77, -1])}") }
    total = @word(["a", "b"])
    @write("{@word(["add", "add", "add", "sub", "bit_or"])} {total}, {total}, c")
  }
}

// Sets a register to something that should stay from 0 to `last`.
fn NestWriter.coordinate(edit self, to: Str, counter: Str, shift: Str, last: Int) {
  limit = last + @slip()
  @write(match @rng.below(if shift == "0" { 12 } else { 3 }) {
    0..=1 => "add {to}, {counter}, {shift}; max {to}, {to}, 0; min {to}, {to}, {limit}"
    2 => "add {to}, {counter}, {shift}; lt q, {to}, 0; select {to}, q, 0, {to}; "
      + "lt q, {limit}, {to}; if q; move {to}, {limit}; end"
    3 =>
      "to_float f, {counter}; fmul f, f, {if limit > last { "1.3" } else { "0.7" }}; to_int {to}, f"
    4 => "sub {to}, {limit}, {counter}"
    5 => "mul {to}, {counter}, {@pick([2, 3, 37])}; rem {to}, {to}, {limit + 1}"
    6 => "ushr {to}, {@operand()}, 1; rem {to}, {to}, {limit + 1}"
    else => "move {to}, {counter}"
  })
}

// Loads some part of the pixel at column `x`.
fn NestWriter.load(edit self, to: Str, space: Str, pitch: Int, row: Str) {
  var size = @pick([1, 1, 1, 2, 4])
  if size > pitch { size = 1 }
  @write("load{8 * size} {to}, {space}[x + {@rng.below(pitch - size + 1) + @slip()}, {row}]")
}

fn NestWriter.store_pixel(edit self) {
  space = @word(["out", "out", "out", "other"])
  @write(if @one_in(10) { "sub x, {@columns - 1}, i" } else { "move x, i" })
  @write("mul x, x, {if @one_in(20) { 0 } else { @out_pitch }}")
  @write(match @rng.below(12) {
    0 => "sub y, {@rows - 1}, j"
    1 => "shr y, j, 1"
    else => "add y, j, {@slip()}"
  })

  if @out_pitch is 1 | 2 | 4 and @one_in(2) {
    @write("store{8 * @out_pitch} {@word(["a", "a", "b"])}, {space}[x + 0, y]")
    return
  }

  is_backward = @one_in(4)
  for number in 0..@out_pitch {
    channel = if is_backward { @out_pitch - 1 - number } else { number }
    if @one_in(10) { @calculate() }
    if @one_in(12) { @write("load8 b, {@word(["out", "other"])}[x + 0, y]") }
    if not @one_in(10) { @write("store8 {ints[number]}, {space}[x + {channel}, y]") }
  }
}

// Adds to a count that a register picks, as a histogram does.
fn NestWriter.count(edit self, register: Str) {
  (space, mask) = if @one_in(3) { ("memory", 63) } else { ("report", 255) }
  size = @pick([8, 16, 32, 32])
  @write("bit_and x, {register}, {mask}; mul x, x, {@pick([4, 4, 4, 2, 1])}")
  @write("load{size} c, {space}[x + 0, 0]; add c, c, {@word(["1", "1", "-3", "n", "i", register])}")
  @write("store{size} c, {space}[x + {Int(@one_in(10))}, 0]")
}

fn NestWriter.operand(edit self) -> Text {
  @word(
    ints + ["a", "b", "i", "j", "n", "0", "1", "8", "100", "255", "-1", "16711935", "2147483647"]
  )
}

fn NestWriter.calculate(edit self) {
  (to, from) = (@word(["a", "b", "c"]), @word(ints))
  @write(match @rng.below(8) {
    0 => "{@word(["shl", "shr", "ushr"])} {to}, {from}, {@pick([0, 1, 2, 8, 16, 24, 31, 33])}"
    1 => "{@word(["div", "rem"])} {to}, {from}, {@pick([1, 2, 3, 9, 16, 255, 1000, -1, -7, 1 - @slip()])}"
    2 => "bit_and {to}, {from}, {@pick([1, 255, 0xff00, 0x00ff_00ff, -256])}"
    3 => "lt q, {from}, {@operand()}; select {to}, q, {@operand()}, {@operand()}"
    4 => "to_float f, {from}; fdiv f, f, 2.5; to_int {to}, f"
    else => {
      name =
        @word(["add", "add", "sub", "mul", "min", "max", "bit_and", "bit_or", "bit_xor", "shr"])
      "{name} {to}, {@operand()}, {@operand()}"
    }
  })
}
