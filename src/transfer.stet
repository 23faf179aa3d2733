// Moves a batch of values between a slot and a buffer.
import ./clearance { Reach }
import ./graph { AccessSize }
import ./lanes { Count, Lanes, Slot }
import ./window { Extent }

// The usual layouts of pixels each get a loop with a constant step, which can be vectorized.
pub simd fn load(
  buffer: [u8],
  at: Int,
  step: Int,
  size: AccessSize,
  count: Count,
  edit out: Lanes,
) {
  match (size, step) {
    (1, 1) => load_forward(buffer[at..], 1, 1, count, edit out)
    (1, 2) => load_forward(buffer[at..], 2, 1, count, edit out)
    (1, 3) => load_forward(buffer[at..], 3, 1, count, edit out)
    (1, 4) => load_forward(buffer[at..], 4, 1, count, edit out)
    (2, 2) => load_forward(buffer[at..], 2, 2, count, edit out)
    (4, 4) => load_forward(buffer[at..], 4, 4, count, edit out)
    (4, 8) => load_forward(buffer[at..], 8, 4, count, edit out)
    else => specialize_size(
      size,
      known => for k in 0..count { out[k] = read_bytes(buffer, at + k * step, known) },
    )
  }
}

inline fn load_forward(bytes: [u8], step: Extent, size: AccessSize, count: Count, edit out: Lanes) {
  require (count - 1) * step + size <= bytes.size

  for k in 0..count { out[k] = read_bytes(bytes, k * step, size) }
}

pub simd fn store(
  edit buffer: [u8],
  at: Int,
  step: Int,
  size: AccessSize,
  count: Count,
  from: Lanes,
) {
  match (size, step) {
    (1, 1) => store_forward(edit buffer[at..], 1, 1, count, from)
    (1, 3) => store_forward(edit buffer[at..], 3, 1, count, from)
    (1, 4) => store_forward(edit buffer[at..], 4, 1, count, from)
    (2, 2) => store_forward(edit buffer[at..], 2, 2, count, from)
    (4, 4) => store_forward(edit buffer[at..], 4, 4, count, from)
    else => specialize_size(
      size,
      known => for k in 0..count { write_bytes(edit buffer, at + k * step, known, from[k]) },
    )
  }
}

inline fn store_forward(
  edit bytes: [u8],
  step: Extent,
  size: AccessSize,
  count: Count,
  from: Lanes,
) {
  require (count - 1) * step + size <= bytes.size

  for k in 0..count { write_bytes(edit bytes, k * step, size, from[k]) }
}

pub fn gather(
  buffer: [u8],
  reach: Reach,
  columns: Slot,
  rows: Slot,
  size: AccessSize,
  count: Count,
  edit slots: [Lanes],
  out: Slot,
) {
  specialize_size(
    size,
    known => for k in 0..count {
      slots[out][k] = read_bytes(buffer, reach.at_address(slots[columns][k], slots[rows][k]), known)
    },
  )
}

pub fn scatter(
  edit buffer: [u8],
  reach: Reach,
  columns: Lanes,
  rows: Lanes,
  size: AccessSize,
  count: Count,
  from: Lanes,
) {
  specialize_size(
    size,
    known => for k in 0..count {
      write_bytes(edit buffer, reach.at_address(columns[k], rows[k]), known, from[k])
    },
  )
}

pub inline fn read_bytes(buffer: [u8], at: Int, size: AccessSize) -> i32 {
  match size {
    1 => i32(buffer[at])
    2 => i32(buffer.load_le16(at))
    3 => i32(buffer.load_le16(at)) | (i32(buffer[at + 2]) << 16)
    else => i32.wrap(buffer.load_le32(at))
  }
}

pub inline fn write_bytes(edit buffer: [u8], at: Int, size: AccessSize, value: i32) {
  match size {
    1 => buffer[at] = u8.wrap(value)
    2 => buffer.store_le16(at, u16.wrap(value))
    3 => {
      buffer.store_le16(at, u16.wrap(value))
      buffer[at + 2] = u8.wrap(value >> 16)
    }
    else => buffer.store_le32(at, u32.wrap(value))
  }
}

// Calls a closure with a literal, so that each size gets a loop of its own.
inline fn specialize_size(size: AccessSize, body: fn(AccessSize)) {
  match size {
    1 => body(1)
    2 => body(2)
    3 => body(3)
    else => body(4)
  }
}
