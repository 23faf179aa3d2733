// The facts of arithmetic that a graph's spans and rewrites rest on.
part of graph

proof fn yield_is_in_span(
  operation: Operation,
  left: Span,
  right: Span,
  a: i32,
  b: i32,
  value: i32,
) {
  require left.has(a), right.has(b), yields(operation, a, b, value)
  claim result_span(operation, left, right).has(value)

  if not operation.divides() or b != 0 { result_is_in_span(operation, left, right, a, b) }
}

proof fn reciprocal_is_exact(dividend: Int, most: Int, divisor: Int, factor: Int, power: Int) {
  require 0 <= dividend <= most, divisor > 0, power > 0
  require power <= factor * divisor, (factor * divisor - power) * most < power
  claim 0 <= dividend * factor <= most * factor
  claim dividend * factor / power == dividend / divisor

  quotient = dividend / divisor
  prove quotient * power * divisor <= dividend * factor * divisor
}

proof fn bits_are_below_top(value: i32, span: Span) {
  require span.has(value)
  claim value & ~bits_of(span) == 0
}

// A product ends in at least as many zeros as its factor does.
proof fn product_keeps_low_zeros(value: i32, factor: i32) {
  claim (value *% factor) & ~(factor | (0 -% factor)) == 0

  if factor != 0 {
    zeros = u32.wrap(factor).trailing_zeros()
    (odd, power) = (factor >> zeros, i32(1) <<% zeros)
    prove factor == odd <<% zeros and odd & 1 == 1 by bits
    associates(value, odd, power)
    shift_is_a_product(value *% odd, i32(zeros))
    shifted_has_low_zeros(value *% odd, factor, zeros)
  }
}

proof fn shifted_has_low_zeros(value: i32, factor: i32, zeros: Int) {
  require 0 <= zeros < 32, (factor >> zeros) & 1 == 1
  claim (value <<% zeros) & ~(factor | (0 -% factor)) == 0 by bits
}

proof fn masks_combine(value: i32, a: i32, b: i32) {
  claim if value & ~a == 0 and value & ~b == 0 { value & ~(a & b) == 0 } by bits
  claim (value & a) & ~a == 0 by bits
}

proof fn mask_keeps_all(graph: Graph, id: Id, mask: i32) {
  require id < graph.values.size, graph.possible_bits(id) & ~mask == 0
  claim every trace: Trace {
    if trace.fits(graph.values) { trace.of(id) & mask == trace.of(id) }
  }
}

proof fn separate_bits_add_up(graph: Graph, left: Id, right: Id) {
  require left < graph.values.size, right < graph.values.size
  require graph.possible_bits(left) & graph.possible_bits(right) == 0
  claim every trace: Trace {
    if trace.fits(graph.values) {
      trace.of(left) | trace.of(right) == trace.of(left) +% trace.of(right)
    }
  }
}

spec fn is_reciprocal(factor: i32, bits: i32, divisor: i32, dividends: Span) -> Bool {
  divisor > 0 and every dividend: i32 {
    if dividends.has(dividend) { divides_alike(dividend, factor, bits, divisor) }
  }
}

spec fn divides_alike(dividend: i32, factor: i32, bits: i32, divisor: i32) -> Bool {
  divisor > 0
    and Operation.div.apply(dividend, divisor) == Operation.ushr.apply(dividend *% factor, bits)
}

proof fn reciprocal_is_found(factor: i32, bits: i32, divisor: i32, dividends: Span) {
  require divisor > 0,
    dividends.low >= 0,
    0 <= bits < 31,
    factor * dividends.high <= i32.max_value()
  require 1 << bits <= factor * divisor,
    (factor * divisor - (1 << bits)) * dividends.high < 1 << bits
  claim is_reciprocal(factor, bits, divisor, dividends)

  prove every dividend: i32 {
    if dividends.has(dividend) { divides_alike(dividend, factor, bits, divisor) }
  } by {
    reciprocal_is_exact(dividend, dividends.high, divisor, factor, 1 << bits)
  }
}
