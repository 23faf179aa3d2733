test "a reciprocal gives every quotient in its span" (divisor: u16, high: u16) {
  (factor, bits) = reciprocal(divisor, Span { low: 0, high }) else return
  for dividend in 0..=Int(high) { expect (dividend * factor) >> bits == dividend / divisor }
}

test "the usual averages of bytes have reciprocals" {
  count = each(1..=49)
  (factor, bits) = try reciprocal(i32(count), Span { low: 0, high: i32(255 * count) })
  for total in 0..=255 * count { expect (total * factor) >> bits == total / count }
}
