import ./operation { from_float }

// Ints at the edges of their range, and floats' bits.
fn samples() -> List<i32> {
  ints: List<i32> = [i32.min_value(), -65_537, -7, -1, 0, 1, 3, 33, i32.max_value()]
  floats: List<F32> = [0.5, -2.5, 3e9, -3e9, F32.infinity(), F32.nan()]
  ints + floats.map(number => from_float(number))
}

test "each lane gets the answer that the operation gives alone" {
  operation = each(Operation.all)
  var left = [i32(0); padded_size], right = [i32(0); padded_size], count = 0
  for a in samples() {
    for b in samples().filter(b => b != 0 or not operation.divides()) {
      (left[count], right[count]) = (a, b)
      count += 1
    }
  }

  var out = [i32(0); padded_size]
  compute(operation, left, right, count, edit out)
  for k in 0..count { expect out[k] == operation.apply(left[k], right[k]) }
}
