// Makes up routines that no plug-in would resemble. Any statement may come before, inside or after
// the inner loop of a nest, and they share a few registers and addresses, so they often collide.
import random { Rng }
import ./cases { Case, Layout, Rectangle, one_row }
import ./writer { Chooser, Writer }

const width = 90

// The loops make at most `max_rows` rows of 20 passes.
pub fn generate(seed: u32, max_rows: Size) -> Case {
  var writer = TangleWriter { rng: random.new(seed) }
  rows = writer.pick([2, 5, max_rows, max_rows])
  writer.nest(rows, writer.pick([8, 16, 17, 20]))

  height = max(rows, 20)
  stride = width + writer.pick([0, 3])
  extent = stride * height
  out = Rectangle { start: 20, width, height, stride }
  layout = Layout {
    photo: out,
    out,
    other_shift: writer.pick([1, stride, extent, extent]),
    report: one_row(0, 16),
    picture_size: 20 + extent,
    canvas_size: 20 + 2 * extent,
  }

  Case { ..layout.fill(edit writer.rng), lines: writer.lines, fuel: 200_000 }
}

// `j` counts the rows and `i` the columns. `x` and `y` are a column and a row that are set for each
// row, and `u` and `v` for each pass. `accesses` has the size and the address of each one so far.
type TangleWriter {
  rng: Rng,
  lines: List<Text> = [],
  accesses: List<(Int, Text)> = [],
  is_in_pass: Bool = false,
}

TangleWriter is Chooser, Writer {
  fn below(edit self, count: Int) -> Int { @rng.below(count) }
  fn add_lines(edit self, lines: [Text]) { @lines.extend(lines) }
}

fn TangleWriter.nest(edit self, rows: Int, columns: Int) {
  @write("move n, {columns}; for j, 0, {rows}")
  for register in ["a", "b", "c", "d"] {
    if not @one_in(10) { @write("move {register}, {@word(["0", "7", "j", "n"])}") }
  }

  @locate("x", "y")
  @statements(3, 0)

  @write("for i, 0, n")
  @is_in_pass = true
  for register in ["a", "b"] {
    if not @one_in(4) { @write("move {register}, {@operand()}") }
  }

  @locate("u", "v")
  @statements(6, 0)
  @access("store")
  @write("end")

  @is_in_pass = false
  @accesses.clear()
  if @one_in(4) { @statements(2, 0) }
  @write("end")
  for number, register in ["a", "b", "c", "d"] {
    if @one_in(10) { @write("store32 {register}, report[{4 * number} + 0, 0]") }
  }

  @write("for i, 0, 21; shl x, i, 2; load32 a, memory[x + 0, 0]; load32 b, out[x + 0, 0]")
  @write("add a, a, b; store32 a, out[x + 0, 0]; end")
}

// Sets a column from 0 to 80, and a row that's inside too.
fn TangleWriter.locate(edit self, column: Str, row: Str) {
  counter = if @is_in_pass { "i" } else { "0" }
  @write(match @rng.below(8) {
    0 => "bit_and {column}, {@operand()}, {@pick([1, 60, 63])}"
    1 | 2 => "load8 {column}, photo[{counter} + 0, j]; bit_and {column}, {column}, 15; "
      + "mul {column}, {column}, {@pick([1, 2, 4])}"
    3 => "sub {column}, 80, {counter}"
    else => "mul {column}, {counter}, {@pick([1, 2, 3, 4])}"
  })

  @write(match @rng.below(10) {
    0 => "bit_and {row}, {@operand()}, 15"
    1 => "move {row}, {counter}"
    2 | 3 => "move {row}, 1"
    else => "move {row}, j"
  })
}

fn TangleWriter.statements(edit self, most: Int, depth: Int) {
  for _ in 0..@rng.below(most + 1) { @statement(depth) }
}

fn TangleWriter.statement(edit self, depth: Int) {
  match @rng.below(if depth < 2 { 16 } else { 13 }) {
    0..=3 => @access("load")
    4..=5 if @is_in_pass or @one_in(6) => @access("store")
    6 if @is_in_pass => @locate("u", "v")
    7..=8 => @write("add {@written()}, {@written()}, {@operand()}")
    13..=14 => {
      @write("{@word(["lt", "le", "eq"])} p, {@operand()}, {@operand()}; if p")
      @statements(2, depth + 1)
      if @one_in(2) { @write("else; move {@written()}, {@operand()}") }
      @write("end")
    }
    15 if depth == 0 => {
      @write("for c, 0, {@pick([0, 1, 2, 3])}")
      @statements(2, depth + 1)
      @write("end")
    }
    else => {
      name = @word([
        "sub", "mul", "div", "rem", "min", "max", "bit_and", "bit_or", "bit_xor", "shl", "shr",
        "ushr",
      ])

      is_safe = name is "div" | "rem" and not @one_in(8)
      @write("{name} {@written()}, {@operand()}, {if is_safe { "3" } else { @operand() }}")
    }
  }
}

fn TangleWriter.written(edit self) -> Text {
  @word(if @is_in_pass { ["a", "a", "b", "b", "c"] } else { ["a", "b", "c", "d", "d"] })
}

fn TangleWriter.operand(edit self) -> Text {
  if @one_in(3) {
    return "{@pick([0, 1, 1, 2, 8, 24, 255, 256, 65_280, -1, -(1 << 31)])}"
  }

  @word(["a", "a", "b", "b", "c", "d", "d", "j", if @is_in_pass { "i" } else { "n" }])
}

fn TangleWriter.access(edit self, verb: Str) {
  (size, address) = if @one_in(2) and @rng.choice(@accesses) is some(earlier) {
    earlier
  } else {
    (@pick([8, 8, 8, 16, 32]), @address())
  }

  @accesses.push((size, address))
  if verb == "load" {
    @write("load{size} {@written()}, {address}")
  } else {
    @write("store{size} {@word(["a", "b", "c"])}, {address.replace("photo", "out")}")
  }
}

fn TangleWriter.address(edit self) -> Text {
  space = @word(["photo", "photo", "out", "out", "other", "memory"])
  column = if @is_in_pass and not @one_in(6) { "u" } else { "x" }
  row = if space == "memory" { "0" } else if @is_in_pass and not @one_in(3) { "v" } else { "y" }
  "{space}[{column} + {@pick([0, 0, 0, 1, 2, 3])}, {row}]"
}
