const lowest = i32.min_value()
const highest = i32.max_value()

test Operation.apply {
  :add, highest, 1     => lowest
  :sub, lowest, 1      => highest
  :mul, 65_536, 65_536 => 0
  :div, -7, 2          => -3
  :div, lowest, -1     => lowest
  :rem, -7, 2          => -1
  :rem, lowest, -1     => 0
  :shl, 1, 31          => lowest
  :shl, 1, 33          => 2
  :shr, -8, 1          => -4
  :ushr, -8, 28        => 15
  :ushr, -8, -1        => 1
  :min, -1, 1          => -1
  :lt, -1, 1           => 1
  :negate, 1, 0        => 0
}

fn to_int(number: F32) -> i32 { Operation.to_int.apply(from_float(number), 0) }

test to_int {
  2.9            => 2
  -2.9           => -2
  3e9            => highest
  -3e9           => lowest
  F32.infinity() => highest
  F32.nan()      => 0
}

test "every NaN has the same bits, so a picture doesn't depend on the processor" {
  expect Operation.fdiv.apply(0, 0) == 0x7fc0_0000
  expect Operation.fsqrt.apply(from_float(-1.0), 0) == 0x7fc0_0000
  expect Operation.fadd.apply(-1, 0) == 0x7fc0_0000
}

test "a value survives being put in a register" {
  value = each(Value.int(-5), :float(0.5), :bool(true), :bool(false))
  expect Value.of(value.kind(), value.bits()) == value
}
