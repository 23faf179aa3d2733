// The loops that do one step for a whole batch of passes. Most of them become vector instructions.
import ./clearance { Reach }
import ./graph { AccessSize }
import ./operation { Operation, choose }
import ./span { Line, Pass }
import ./window { Extent }

pub const batch_size = 256

// One slot's value in each pass of a batch. The spare items keep the slots from being exactly 1 KB
// apart, which would crowd them into a few sets of the cache.
pub const padded_size = batch_size + 16
pub type Lanes = [i32; padded_size]

pub type Count = Int where 1 <= it <= batch_size

pub inline fn trace_line(line: Line, first: Pass, count: Count, edit out: Lanes) {
  rest = Line { first: line.at(first), step: line.step }
  for k in 0..count { out[k] = rest.at(k) }
}

pub simd fn compute(
  operation: Operation,
  left: Lanes,
  right: Lanes,
  count: Count,
  edit out: Lanes,
) {
  specialize(operation, known => for k in 0..count { out[k] = known.apply(left[k], right[k]) })
}

pub simd fn select(condition: Lanes, yes: Lanes, no: Lanes, count: Count, edit out: Lanes) {
  for k in 0..count { out[k] = choose(condition[k], yes[k], no[k]) }
}

// This goes through the passes in order, so a sum of floats rounds just as it would when checked.
pub fn accumulate(operation: Operation, edit total: i32, by: Lanes, count: Count, edit out: Lanes) {
  var latest = total
  specialize(
    operation,
    known => for k in 0..count {
      latest = known.apply(latest, by[k])
      out[k] = latest
    },
  )

  total = latest
}

// The usual layouts of pixels each get a loop with a constant step, which can be vectorized.
pub simd fn load(
  buffer: [u8],
  at: Int,
  step: Int,
  size: AccessSize,
  count: Count,
  edit out: Lanes,
) {
  match (size, step) {
    (1, 1) => load_forward(buffer[at..], 1, 1, count, edit out)
    (1, 2) => load_forward(buffer[at..], 2, 1, count, edit out)
    (1, 3) => load_forward(buffer[at..], 3, 1, count, edit out)
    (1, 4) => load_forward(buffer[at..], 4, 1, count, edit out)
    (2, 2) => load_forward(buffer[at..], 2, 2, count, edit out)
    (4, 4) => load_forward(buffer[at..], 4, 4, count, edit out)
    (4, 8) => load_forward(buffer[at..], 8, 4, count, edit out)
    else => specialize_size(
      size,
      known => for k in 0..count { out[k] = read_bytes(buffer, at + k * step, known) },
    )
  }
}

inline fn load_forward(bytes: [u8], step: Extent, size: AccessSize, count: Count, edit out: Lanes) {
  require (count - 1) * step + size <= bytes.size

  for k in 0..count { out[k] = read_bytes(bytes, k * step, size) }
}

pub simd fn store(
  edit buffer: [u8],
  at: Int,
  step: Int,
  size: AccessSize,
  count: Count,
  from: Lanes,
) {
  match (size, step) {
    (1, 1) => store_forward(edit buffer[at..], 1, 1, count, from)
    (1, 3) => store_forward(edit buffer[at..], 3, 1, count, from)
    (1, 4) => store_forward(edit buffer[at..], 4, 1, count, from)
    (2, 2) => store_forward(edit buffer[at..], 2, 2, count, from)
    (4, 4) => store_forward(edit buffer[at..], 4, 4, count, from)
    else => specialize_size(
      size,
      known => for k in 0..count { write_bytes(edit buffer, at + k * step, known, from[k]) },
    )
  }
}

inline fn store_forward(
  edit bytes: [u8],
  step: Extent,
  size: AccessSize,
  count: Count,
  from: Lanes,
) {
  require (count - 1) * step + size <= bytes.size

  for k in 0..count { write_bytes(edit bytes, k * step, size, from[k]) }
}

pub fn gather(
  buffer: [u8],
  reach: Reach,
  columns: Lanes,
  rows: Lanes,
  size: AccessSize,
  count: Count,
  edit out: Lanes,
) {
  specialize_size(
    size,
    known => for k in 0..count {
      out[k] = read_bytes(buffer, reach.at_address(columns[k], rows[k]), known)
    },
  )
}

pub fn scatter(
  edit buffer: [u8],
  reach: Reach,
  columns: Lanes,
  rows: Lanes,
  size: AccessSize,
  count: Count,
  from: Lanes,
) {
  specialize_size(
    size,
    known => for k in 0..count {
      write_bytes(edit buffer, reach.at_address(columns[k], rows[k]), known, from[k])
    },
  )
}

pub inline fn read_bytes(buffer: [u8], at: Int, size: AccessSize) -> i32 {
  match size {
    1 => i32(buffer[at])
    2 => i32(buffer.load_le16(at))
    3 => i32(buffer.load_le16(at)) | (i32(buffer[at + 2]) << 16)
    else => i32.wrap(buffer.load_le32(at))
  }
}

pub inline fn write_bytes(edit buffer: [u8], at: Int, size: AccessSize, value: i32) {
  match size {
    1 => buffer[at] = u8.wrap(value)
    2 => buffer.store_le16(at, u16.wrap(value))
    3 => {
      buffer.store_le16(at, u16.wrap(value))
      buffer[at + 2] = u8.wrap(value >> 16)
    }
    else => buffer.store_le32(at, u32.wrap(value))
  }
}

// These call a closure with a literal. It's inlined, so each case gets a loop of its own, with no
// `match` inside.

inline fn specialize_size(size: AccessSize, body: fn(AccessSize)) {
  match size {
    1 => body(1)
    2 => body(2)
    3 => body(3)
    else => body(4)
  }
}

inline fn specialize(operation: Operation, body: fn(Operation)) {
  match operation {
    :add => body(:add)
    :sub => body(:sub)
    :mul => body(:mul)
    :div => body(:div)
    :rem => body(:rem)
    :min => body(:min)
    :max => body(:max)
    :bit_and => body(:bit_and)
    :bit_or => body(:bit_or)
    :bit_xor => body(:bit_xor)
    :shl => body(:shl)
    :shr => body(:shr)
    :ushr => body(:ushr)
    :eq => body(:eq)
    :ne => body(:ne)
    :lt => body(:lt)
    :le => body(:le)
    :fadd => body(:fadd)
    :fsub => body(:fsub)
    :fmul => body(:fmul)
    :fdiv => body(:fdiv)
    :fsqrt => body(:fsqrt)
    :flt => body(:flt)
    :fle => body(:fle)
    :to_float => body(:to_float)
    :to_int => body(:to_int)
    :both => body(:both)
    :either => body(:either)
    :negate => body(:negate)
  }
}
