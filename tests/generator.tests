// Makes up routines, and windows to run them on. Most are loops whose addresses reach the very edge
// of a window, and some go a little past it, or overflow.
import random { Rng }
import ./cases { Case, Layout, Rectangle, bools, floats, ints, memory_size, one_row, others }
import ./model { Area }
import ./writer { Chooser, Writer }

pub fn generate(seed: u32) -> Case {
  var writer = LoopWriter { rng: random.new(seed) }
  writer.passes =
    writer.pick([0, 1, 2, 3, 5, 7, 8, 8, 9, 9, 12, 15, 16, 24, 31, 17, 33, 40, 255, 256, 257, 520])
  writer.is_careless = writer.one_in(3)
  layout = writer.layout()
  blank = layout.fill(edit writer.rng)
  writer.areas = blank.areas
  for register in ints { writer.write("move {register}, {writer.number()}") }
  writer.outer_block()
  writer.report()
  fuel = if writer.one_in(8) { writer.rng.below(20 * writer.passes + 20) } else { 40_000 }
  Case { ..blank, lines: writer.lines, fuel }
}

// A careless writer makes mistakes, so its routines usually fault.
type LoopWriter {
  rng: Rng,
  lines: List<Text> = [],
  areas: Map<Text, Area> = Map(),
  passes: Int = 0,
  first: Int = 0,
  is_careless: Bool = false,
}

LoopWriter is Chooser, Writer {
  fn below(edit self, count: Int) -> Int { @rng.below(count) }
  fn add_lines(edit self, lines: [Text]) { @lines.extend(lines) }
}

fn LoopWriter.slips(edit self) -> Bool { @is_careless and @one_in(6) }

fn LoopWriter.layout(edit self) -> Layout {
  is_tall = @one_in(4)
  width = if is_tall { 8 } else { 4 * @passes + 8 }
  height = if is_tall { @passes + 2 } else { 3 }
  stride = width + @pick([0, 1, 5])
  extent = stride * height
  Layout {
    photo: Rectangle { start: 3, width: width - @rng.below(3), height, stride },
    out: Rectangle { start: 3, width, height, stride },
    other_shift: @pick([0, 1, 4, stride, extent]),
    report: one_row(2 * extent + 9, 400),
    picture_size: extent + 9,
    canvas_size: 2 * extent + 420,
  }
}

fn LoopWriter.outer_block(edit self) {
  match @rng.below(6) {
    0 => @write("for j, 0, 2")
    1 => @write("lt p, j, 2; while p; add j, j, 1")
    2 => @write("lt p, a, b; if p; sub a, 5, a; else")
    else => return @counted_loop()
  }

  @counted_loop()
  @write("lt p, j, 2; end")
}

fn LoopWriter.counted_loop(edit self) {
  @first = @pick([0, 0, 0, 5, -3, (1 << 31) - 1 - @passes, -(1 << 31)])
  @write("move n, {@first + @passes}; move u, 0; move v, {@passes}")
  @write("for i, {@first}, n")
  for _ in 0..@rng.below(7) { @statement() }
  @write("add u, u, 1; sub v, v, 1; end")
}

fn LoopWriter.statement(edit self) {
  match @rng.below(21) {
    0..=3 => @access("load", @word(["photo", "photo", "out", "other", "memory"]))
    4..=8 => @access("store", @word(["out", "out", "other", "memory"]))
    9..=13 => @calculate(@word(ints))
    14..=15 => {
      total = @word(ints)
      @write("{@word(["add", "sub", "min", "max", "bit_xor"])} {total}, {total}, {@operand()}")
    }
    16..=19 => for _ in 0..3 { @float_or_bool() }
    else => match @rng.below(5) {
      0 => @write("if {@word(bools)}; add a, a, 1; end")
      1 => @write(@word(["add i, i, 1", "sub n, n, 1", "add u, 1, u", "add u, u, i"]))
      2 => @write("move {@word(ints)}, {@operand()}")
      else => @write("{@word(["width", "height"])} {@word(ints)}, {@word(["photo", "memory"])}")
    }
  }
}

fn LoopWriter.operand(edit self) -> Text {
  if @one_in(3) { "{@number()}" } else { @word(ints + ["i", "u"]) }
}

fn LoopWriter.calculate(edit self, to: Str) {
  name = @word([
    "add", "sub", "mul", "div", "rem", "min", "max", "bit_and", "bit_or", "bit_xor", "shl", "shr",
    "ushr",
  ])
  is_safe = name is "div" | "rem" and not @is_careless
  right = if is_safe { "{@pick([1, 3, 9, 256, -1, -7])}" } else { @operand() }
  @write("{name} {to}, {@operand()}, {right}")
}

fn LoopWriter.float_or_bool(edit self) {
  (int, float, bool) = (@word(ints), @word(floats), @word(bools))
  operand = @word(floats + ["0.0", "0.37", "-2.5"])
  @write(match @rng.below(9) {
    0 => "to_float {float}, {@operand()}"
    1 => "to_int {int}, {operand}"
    2 => "{@word(["fadd", "fsub", "fmul", "fdiv"])} {float}, {@word(floats)}, {operand}"
    3 => "fsqrt {float}, {operand}"
    4 => "{@word(["flt", "fle"])} {bool}, {float}, {operand}"
    5 => "{@word(["eq", "ne", "lt", "le"])} {bool}, {int}, {@operand()}"
    6 => "{@word(["both", "either"])} {bool}, p, q"
    7 => "negate {bool}, {@word(bools)}"
    else => "select {int}, {bool}, {@operand()}, {@operand()}"
  })
}

fn LoopWriter.access(edit self, verb: Str, space: Str) {
  area = @areas.get(space) else panic("an unknown space")
  size = @pick([1, 1, 2, 4])
  @coordinate("x", area.width - size)
  offset = if @slips() { @number() } else { @pick([0, 0, 0, 1, -2]) }
  if not @slips() { @write("sub x, x, {offset}") }
  @coordinate("y", area.height - 1)
  register = if size == 4 and @one_in(4) { @word(floats) } else { @word(ints) }
  sign = if offset < 0 { "-" } else { "+" }
  @write("{verb}{8 * size} {register}, {space}[x {sign} {offset.abs()}, y]")
}

// Sets a register to something that should stay from 0 to `last` on every pass.
fn LoopWriter.coordinate(edit self, to: Str, last: Int) {
  limit = if @slips() { last + 1 } else { last }
  if @one_in(4) {
    @write("move {to}, {@operand()}")
    if @one_in(2) { @calculate(to) }
    if not @slips() { @confine(to, limit) }
    return
  }

  var step = @pick([0, 1, 1, 2, 3, 4, 4])
  if step * (@passes - 1) > limit { step = 0 }
  if @slips() { step = @pick([1 << 30, -(1 << 31), 1 << 24]) }
  @write(@word(["sub {to}, i, {@first}", "move {to}, u", "sub {to}, v, 1"]))
  @write(if step == 4 { "shl {to}, {to}, 2" } else { "mul {to}, {step}, {to}" })
  if @slips() { @write("sub {to}, {to}, 1") }
  if @one_in(4) { @write("sub {to}, {limit}, {to}") }
}

fn LoopWriter.confine(edit self, to: Str, last: Int) {
  match @rng.below(4) {
    0 => @write("max {to}, {to}, 0; min {to}, {to}, {last}")
    1 => @write("bit_and {to}, {to}, {last}")
    2 => @write("ushr {to}, {to}, 1; rem {to}, {to}, {last + 1}")
    else => @write("bit_and {to}, {to}, 255; mul {to}, {to}, {last + 1}; shr {to}, {to}, 8")
  }
}

fn LoopWriter.report(edit self) {
  for number, register in ints + floats + others {
    @write("store32 {register}, report[{memory_size} + {4 * number}, 0]")
  }

  for number, register in bools {
    @write("select a, {register}, 1, 0; store8 a, report[398 + {number}, 0]")
  }

  @write("for i, 0, {memory_size / 4}; mul x, i, 4; load32 a, memory[x + 0, 0]")
  @write("store32 a, report[x + 0, 0]; end")
}
