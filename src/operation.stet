// The types of a routine's registers, and the arithmetic on them.
//
// Every register is 32 bits. A float is held as its bits, and a bool as 0 or 1.

must only panic explicitly

// The order of the cases gives their codes in the bytecode.
pub type Type = int | float | bool

// The order of the rows gives their opcodes, so a new one goes at the end.
pub table Operation | operand: Type | result: Type | is_unary: Bool = false {
  add               | :int          | :int
  sub               | :int          | :int
  mul               | :int          | :int
  div               | :int          | :int
  rem               | :int          | :int
  min               | :int          | :int
  max               | :int          | :int
  bit_and           | :int          | :int
  bit_or            | :int          | :int
  bit_xor           | :int          | :int
  shl               | :int          | :int
  shr               | :int          | :int
  ushr              | :int          | :int
  eq                | :int          | :bool
  ne                | :int          | :bool
  lt                | :int          | :bool
  le                | :int          | :bool
  fadd              | :float        | :float
  fsub              | :float        | :float
  fmul              | :float        | :float
  fdiv              | :float        | :float
  fsqrt             | :float        | :float       | true
  flt               | :float        | :bool
  fle               | :float        | :bool
  to_float          | :int          | :float       | true
  to_int            | :float        | :int         | true
  both              | :bool         | :bool
  either            | :bool         | :bool
  negate            | :bool         | :bool        | true
}

// Whether the operation faults when its right operand is zero. No operation has another fault.
pub inline fn Operation.divides(self) -> Bool { self is :div | :rem }

// Integer arithmetic wraps, as FORMAT.md says. A unary operation ignores `right`.
pub inline fn Operation.apply(self, left: i32, right: i32) -> i32 {
  require not @divides() or right != 0

  match self {
    :add => left +% right
    :sub => left -% right
    :mul => left *% right
    :div => quotient(left, right)
    :rem => left -% quotient(left, right) *% right
    :min => min(left, right)
    :max => max(left, right)
    :bit_and | :both => left & right
    :bit_or | :either => left | right
    :bit_xor => left ^ right
    :shl => left <<% shift_count(right)
    :shr => left >> shift_count(right)
    :ushr => i32.wrap(u32.wrap(left) >> shift_count(right))
    :eq => from_bool(left == right)
    :ne => from_bool(left != right)
    :lt => from_bool(left < right)
    :le => from_bool(left <= right)
    :fadd => from_float(as_float(left) + as_float(right))
    :fsub => from_float(as_float(left) - as_float(right))
    :fmul => from_float(as_float(left) * as_float(right))
    :fdiv => from_float(as_float(left) / as_float(right))
    :fsqrt => from_float(as_float(left).sqrt())
    :flt => from_bool(as_float(left) < as_float(right))
    :fle => from_bool(as_float(left) <= as_float(right))
    :to_float => from_float(F32(left))
    :to_int => truncate(as_float(left))
    :negate => from_bool(left == 0)
  }
}

// What `select` does. It has no branch, since a test of pixels is hard to predict.
pub inline fn choose(condition: i32, yes: i32, no: i32) -> i32 {
  no ^ ((yes ^ no) & -from_bool(condition != 0))
}

// Only a division by -1 can overflow. This form stays within 32 bits, so it can be vectorized.
inline fn quotient(left: i32, right: i32) -> i32 {
  require right != 0

  exact = left / (if right == -1 { i32(1) } else { right })
  if right == -1 { 0 -% exact } else { exact }
}

// One of a number's four bytes, counting from the lowest.
pub spec fn byte_of(value: i32, at: Int) -> u8 {
  if 0 <= at < 4 { u8.wrap(value >> (8 * at)) } else { 0 }
}

pub inline fn shift_count(bits: i32) -> Int { Int(bits & 31) }

pub inline fn as_float(bits: i32) -> F32 { F32.from_bits(u32.wrap(bits)) }

pub inline fn from_float(number: F32) -> i32 { i32.wrap(number.bits()) }

pub inline fn from_bool(truth: Bool) -> i32 {
  if truth { 1 } else { 0 }
}

inline fn truncate(number: F32) -> i32 {
  if number.is_nan() { 0 } else { i32(number.to_int_clamped(-0x8000_0000, 0x7fff_ffff)) }
}

// An argument or a result, as the host sees it.
pub type Value = int(i32) | float(F32) | bool(Bool)

pub fn Value.of(kind: Type, bits: i32) -> Value {
  match kind {
    :int => :int(bits)
    :float => :float(as_float(bits))
    :bool => :bool(bits != 0)
  }
}

pub fn Value.kind(self) -> Type {
  match self {
    :int(_) => :int
    :float(_) => :float
    :bool(_) => :bool
  }
}

pub fn Value.bits(self) -> i32 {
  match self {
    :int(number) => number
    :float(number) => from_float(number)
    :bool(truth) => from_bool(truth)
  }
}
