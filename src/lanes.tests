import ./operation { from_float }

// Ints at the edges of their range, and floats' bits.
fn samples() -> List<i32> {
  ints: List<i32> = [i32.min_value(), -65_537, -7, -1, 0, 1, 3, 33, i32.max_value()]
  floats: List<F32> = [0.5, -2.5, 3e9, -3e9, F32.infinity(), F32.nan()]
  ints + floats.map(number => from_float(number))
}

test "each lane gets the answer that the operation gives alone" {
  operation = each(Operation.all)
  var slots = [[i32(0); lane_count]; 3], count = 0
  for a in samples() {
    for b in samples().filter(b => b != 0 or not operation.divides()) {
      (slots[0][count], slots[2][count]) = (a, b)
      count += 1
    }
  }

  compute(edit slots, 1, operation, 0, 2, count)
  for k in 0..count {
    expect slots[1][k] == operation.apply(slots[0][k], slots[2][k])
  }
}
