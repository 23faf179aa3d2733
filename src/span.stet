// What can be known about a value over all the passes of a loop, before the loop runs.
part span_laws

import ./operation { Operation, shift_count }

// How many times a loop's body runs.
pub type Passes = Int where 1 <= it < 1 << 32
pub type Pass = Int where 0 <= it < 1 << 32

// The numbers from `low` to `high`, including both.
pub data Span { low: i32, high: i32 } where low <= high

pub const anything = Span { low: i32.min_value(), high: i32.max_value() }

// The span of a result whose exact value is from `low` to `high`. If that may not fit in a
// register, it could wrap to anything.
fn Span.of_exact(low: Int, high: Int) -> Span {
  require low <= high

  if anything.low <= low and high <= anything.high {
    Span { low: i32(low), high: i32(high) }
  } else {
    anything
  }
}

pub fn Span.has(self, value: i32) -> Bool { @low <= value <= @high }

pub fn Span.join(self, other: Span) -> Span {
  Span { low: min(@low, other.low), high: max(@high, other.high) }
}

// Returns a span that has the operation's result, for any operands from the two spans.
pub fn result_span(operation: Operation, left: Span, right: Span) -> Span {
  match operation {
    :add => Span.of_exact(Int(left.low) + right.low, Int(left.high) + right.high)
    :sub => Span.of_exact(Int(left.low) - right.high, Int(left.high) - right.low)
    :mul => product(left, right.low, right.high)
    :div => quotient(left, right)
    :rem => remainder(left, right)
    :min => Span { low: min(left.low, right.low), high: min(left.high, right.high) }
    :max => Span { low: max(left.low, right.low), high: max(left.high, right.high) }
    :bit_and => common_bits(left, right)
    :bit_or | :bit_xor => combined_bits(left, right)
    :shl | :shr | :ushr if right.low == right.high => shifted(operation, left, right.low)
    else => anything
  }
}

fn product(left: Span, low: Int, high: Int) -> Span {
  require -(1 << 31) <= low <= high <= 1 << 31

  (a, b) = (low * left.low, low * left.high)
  (c, d) = (high * left.low, high * left.high)
  Span.of_exact(min(min(a, b), min(c, d)), max(max(a, b), max(c, d)))
}

fn quotient(left: Span, right: Span) -> Span {
  if right.low <= 0 { return anything }
  low = if left.low < 0 { left.low / right.low } else { left.low / right.high }
  high = if left.high < 0 { left.high / right.high } else { left.high / right.low }
  Span { low, high }
}

fn remainder(left: Span, right: Span) -> Span {
  if right.low <= 0 { return anything }
  Span { low: if left.low < 0 { 1 - right.high } else { 0 }, high: right.high - 1 }
}

fn common_bits(left: Span, right: Span) -> Span {
  match (left.low >= 0, right.low >= 0) {
    (true, true) => Span { low: 0, high: min(left.high, right.high) }
    (true, false) => Span { low: 0, high: left.high }
    (false, true) => Span { low: 0, high: right.high }
    (false, false) => anything
  }
}

fn combined_bits(left: Span, right: Span) -> Span {
  if left.low < 0 or right.low < 0 { return anything }

  // This sets every bit below the highest one that either operand can have.
  var high = left.high | right.high
  for distance in [1, 2, 4, 8, 16] { high |= high >> distance }
  Span { low: 0, high }
}

fn shifted(operation: Operation, left: Span, bits: i32) -> Span {
  count = shift_count(bits)
  if operation is :shl { return product(left, 1 << count, 1 << count) }
  if operation is :ushr and left.low < 0 { return Span.of_exact(0, 0xffff_ffff >> count) }
  Span { low: left.low >> count, high: left.high >> count }
}

// A value that changes by `step` on each pass, and wraps as a register does.
pub data Line { first: i32, step: i32 = 0 }

pub inline fn Line.at(self, pass: Pass) -> i32 { @first +% i32.wrap(pass) *% @step }

pub fn Line.span(self, passes: Passes) -> Span {
  claim every pass in 0..passes { result.has(@at(pass)) }

  last = @first + (passes - 1) * @step
  Span.of_exact(min(Int(@first), last), max(Int(@first), last))
}

// Returns the line of an operation's results, if they're fixed or stepping (see
// graph.result_shape). Two passes are then enough to find it.
pub fn result_line(operation: Operation, left: Line, right: Line) -> Line {
  require not operation.divides() or (right.first != 0 and right.step == 0)

  first = operation.apply(left.first, right.first)
  second = operation.apply(left.first +% left.step, right.first +% right.step)
  Line { first, step: second -% first }
}

// A value that changes by `step` along a row of passes, and by `row_step` from row to row.
pub data Plane { first: i32, step: i32 = 0, row_step: i32 = 0 }

pub inline fn Plane.across(self) -> Line { Line { first: @first, step: @step } }

pub inline fn Plane.down(self) -> Line { Line { first: @first, step: @row_step } }

pub inline fn Plane.along(self, row: Pass) -> Line { Line { first: @down().at(row), step: @step } }

pub inline fn Plane.at(self, row: Pass, column: Pass) -> i32 { @along(row).at(column) }

// The same values, for rows that are counted from `top`.
pub fn Plane.below(self, top: Pass) -> Plane {
  claim every row in 0..(1 << 32) - top {
    every column: Pass { result.at(row, column) == @at(top + row, column) }
  } by {
    distributes(@row_step, i32.wrap(top), i32.wrap(row))
  }

  Plane { ..self, first: @at(top, 0) }
}

// The value on a pass if nothing wrapped.
pub spec fn Plane.exact(self, row: Int, column: Int) -> Int {
  @first + row * @row_step + column * @step
}

pub fn Plane.span(self, rows: Passes, columns: Passes) -> Span {
  result_span(:add, @across().span(columns), Line { first: 0, step: @row_step }.span(rows))
}

pub fn result_plane(operation: Operation, left: Plane, right: Plane) -> Plane {
  require not operation.divides() or (right.first != 0 and right.step == 0 and right.row_step == 0)

  Line { first, step } = result_line(operation, left.across(), right.across())
  Plane { first, step, row_step: result_line(operation, left.down(), right.down()).step }
}
