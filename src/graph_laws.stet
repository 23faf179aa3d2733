// The facts of arithmetic that a graph's spans and rewrites rest on.
part of graph

proof fn yield_is_in_span(
  operation: Operation,
  left: Span,
  right: Span,
  a: i32,
  b: i32,
  value: i32,
) {
  require left.has(a), right.has(b), yields(operation, a, b, value)
  claim result_span(operation, left, right).has(value)

  if not operation.divides() or b != 0 { result_is_in_span(operation, left, right, a, b) }
}

proof fn reciprocal_is_exact(dividend: Int, most: Int, divisor: Int, factor: Int, power: Int) {
  require 0 <= dividend <= most, divisor > 0, power > 0
  require power <= factor * divisor, (factor * divisor - power) * most < power
  claim 0 <= dividend * factor <= most * factor
  claim dividend * factor / power == dividend / divisor

  quotient = dividend / divisor
  excess = factor * divisor - power
  prove 0 <= excess * dividend < power
  prove dividend * factor * divisor == dividend * power + excess * dividend
  prove quotient * power * divisor <= dividend * factor * divisor
  prove dividend * factor * divisor < (quotient + 1) * power * divisor
  prove quotient * power <= dividend * factor < (quotient + 1) * power
}

proof fn bits_are_below_top(value: i32, span: Span) {
  require span.has(value)
  claim value & ~bits_of(span) == 0
}

// A product ends in at least as many zeros as its factor does.
proof fn product_keeps_low_zeros(value: i32, factor: i32) {
  claim (value *% factor) & ~(factor | (0 -% factor)) == 0

  if factor != 0 {
    zeros = u32.wrap(factor).trailing_zeros()
    (odd, power) = (factor >> zeros, i32(1) <<% zeros)
    prove factor == odd <<% zeros and odd & 1 == 1 by bits
    shift_is_a_product(odd, i32(zeros))
    associates(value, odd, power)
    shift_is_a_product(value *% odd, i32(zeros))
    shifted_has_low_zeros(value *% odd, factor, zeros)
  }
}

proof fn shifted_has_low_zeros(value: i32, factor: i32, zeros: Int) {
  require 0 <= zeros < 32, (factor >> zeros) & 1 == 1
  claim (value <<% zeros) & ~(factor | (0 -% factor)) == 0 by bits
}

proof fn masks_combine(value: i32, a: i32, b: i32) {
  claim if value & ~a == 0 and value & ~b == 0 { value & ~(a & b) == 0 } by bits
  claim (value & a) & ~a == 0 by bits
}
