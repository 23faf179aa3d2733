// Proofs that a loop's forecast is built from sound parts: a span has every value that it should,
// and a line gives each pass's exact value, however the arithmetic wraps.
part of span

import ./graph { Shape, result_shape }

pub proof fn result_is_in_span(operation: Operation, left: Span, right: Span, a: i32, b: i32) {
  require left.has(a), right.has(b), not operation.divides() or b != 0
  claim result_span(operation, left, right).has(operation.apply(a, b))

  match operation {
    :mul => product_is_in_span(left, right.low, right.high, a, b)
    :div => quotient_is_in_span(left, right, a, b)
    :bit_or | :bit_xor => combined_bits_are_in_span(left, right, a, b)
    :shl | :shr | :ushr => shift_is_in_span(operation, left, a, b)
    else => {}
  }
}

proof fn product_is_in_span(left: Span, low: Int, high: Int, a: i32, b: Int) {
  require left.has(a), -(1 << 31) <= low <= b <= high <= 1 << 31
  claim product(left, low, high).has(i32.wrap(b * a))
}

proof fn quotient_is_in_span(left: Span, right: Span, a: i32, b: i32) {
  require left.has(a), right.has(b), b != 0
  claim quotient(left, right).has(Operation.div.apply(a, b))
}

proof fn combined_bits_are_in_span(left: Span, right: Span, a: i32, b: i32) {
  require left.has(a), right.has(b)
  claim combined_bits(left, right).has(a | b) and combined_bits(left, right).has(a ^ b) by bits
}

proof fn shift_is_in_span(operation: Operation, left: Span, a: i32, b: i32) {
  require operation is :shl | :shr | :ushr, left.has(a)
  claim shifted(operation, left, b).has(operation.apply(a, b))

  if operation is :shl {
    factor = 1 << shift_count(b)
    product_is_in_span(left, factor, factor, a, factor)
  }
}

spec fn has_shape(line: Line, shape: Shape) -> Bool { shape is not :fixed or line.step == 0 }

pub proof fn line_is_exact(
  operation: Operation,
  left: Line,
  left_shape: Shape,
  right: Line,
  right_shape: Shape,
  pass: Pass,
) {
  require has_shape(left, left_shape), has_shape(right, right_shape)
  require result_shape(operation, left_shape, right_shape) is not :varying
  require not operation.divides() or right.first != 0
  claim result_line(operation, left, right).at(pass)
    == operation.apply(left.at(pass), right.at(pass))
  claim has_shape(
    result_line(operation, left, right),
    result_shape(operation, left_shape, right_shape),
  )

  match operation {
    :add => sum_is_a_line(left, right, pass)
    :sub => difference_is_a_line(left, right, pass)
    :mul => if right.step == 0 {
      multiple_is_a_line(left, right.first, pass)
    } else {
      multiple_is_a_line(right, left.first, pass)
    }
    :shl => multiple_is_a_line(left, i32(1) <<% shift_count(right.first), pass)
    else => {}
  }

  shift_is_a_product(left.first, right.first)
  shift_is_a_product(left.first +% left.step, right.first)
  shift_is_a_product(left.at(pass), right.first)
}

proof fn sum_is_a_line(left: Line, right: Line, pass: Pass) {
  claim result_line(:add, left, right).at(pass) == left.at(pass) +% right.at(pass)

  distributes(i32.wrap(pass), left.step, right.step)
}

proof fn difference_is_a_line(left: Line, right: Line, pass: Pass) {
  claim result_line(:sub, left, right).at(pass) == left.at(pass) -% right.at(pass)

  step = left.step -% right.step
  prove result_line(:sub, left, right) == Line { first: left.first -% right.first, step }
  distributes(i32.wrap(pass), step, right.step)
}

proof fn multiple_is_a_line(line: Line, factor: i32, pass: Pass) {
  spec first = line.first *% factor
  spec second = (line.first +% line.step) *% factor
  claim Line { first, step: second -% first }.at(pass) == line.at(pass) *% factor

  distributes(factor, line.first, line.step)
  prove second -% first == line.step *% factor
  associates(i32.wrap(pass), line.step, factor)
}

pub proof fn shift_is_a_product(a: i32, bits: i32) {
  claim a <<% shift_count(bits) == a *% (i32(1) <<% shift_count(bits))
}

// Wrapping arithmetic keeps the usual laws, since it only drops multiples of 2^32.
pub proof fn distributes(a: i32, b: i32, c: i32) { claim a *% (b +% c) == a *% b +% a *% c }

pub proof fn associates(a: i32, b: i32, c: i32) { claim (a *% b) *% c == a *% (b *% c) }

// A plane's span has its value on every pass. Unless that span is anything, no pass wraps, so a
// position can be found from the plane by exact arithmetic.
pub proof fn plane_is_in_span(
  plane: Plane,
  rows: Passes,
  columns: Passes,
  row: Pass,
  column: Pass,
) {
  require row < rows, column < columns

  spec span = plane.span(rows, columns)
  claim span.has(plane.at(row, column))
  claim span == anything or plane.at(row, column) == plane.exact(row, column)

  plane_wraps_once(plane, row, column)
  multiple_is_between(column, columns - 1, plane.step)
  multiple_is_between(row, rows - 1, plane.row_step)
}

proof fn plane_wraps_once(plane: Plane, row: Pass, column: Pass) {
  spec down = row * plane.row_step
  spec across = column * plane.step
  claim plane.at(row, column) == (plane.first +% i32.wrap(down)) +% i32.wrap(across)
}

pub proof fn multiple_is_between(count: Int, most: Int, step: Int) {
  require 0 <= count <= most
  claim min(0, most * step) <= count * step <= max(0, most * step)
}

pub spec fn Plane.has_shape(self, shape: Shape) -> Bool {
  shape is not :fixed or (@step == 0 and @row_step == 0)
}

pub proof fn plane_is_exact(
  operation: Operation,
  left: Plane,
  left_shape: Shape,
  right: Plane,
  right_shape: Shape,
  row: Pass,
  column: Pass,
) {
  require left.has_shape(left_shape), right.has_shape(right_shape)
  require result_shape(operation, left_shape, right_shape) is not :varying
  require not operation.divides() or right.first != 0

  spec plane = result_plane(operation, left, right)
  claim plane.at(row, column) == operation.apply(left.at(row, column), right.at(row, column))
  claim plane.has_shape(result_shape(operation, left_shape, right_shape))

  // Go down to the row, and then along it.
  line_is_exact(operation, left.down(), left_shape, right.down(), right_shape, row)
  (a, b) = (left.along(row), right.along(row))
  line_is_exact(operation, a, left_shape, b, right_shape, column)
  step_is_linear(operation, a, left_shape, b, right_shape, left.first, right.first)
}

// A result's step doesn't depend on where a stepping operand begins.
proof fn step_is_linear(
  operation: Operation,
  left: Line,
  left_shape: Shape,
  right: Line,
  right_shape: Shape,
  left_first: i32,
  right_first: i32,
) {
  require has_shape(left, left_shape), has_shape(right, right_shape)
  require left_shape is not :fixed or left_first == left.first
  require right_shape is not :fixed or right_first == right.first
  require result_shape(operation, left_shape, right_shape) is not :varying
  require not operation.divides() or right.first != 0

  spec moved =
    result_line(operation, Line { ..left, first: left_first }, Line { ..right, first: right_first })
  claim result_line(operation, left, right).step == moved.step

  factor = if operation is :shl { i32(1) <<% shift_count(right.first) } else { right.first }
  distributes(factor, left.first, left.step)
  distributes(factor, left_first, left.step)
  distributes(left.first, right.first, right.step)
  distributes(left.first, right_first, right.step)
  shift_is_a_product(left.first, right.first)
  shift_is_a_product(left_first, right.first)
  shift_is_a_product(left.first +% left.step, right.first)
  shift_is_a_product(left_first +% left.step, right.first)
}
