// Moves a tile's values between a slot and a buffer.
import masks
import cpu/simd
import cpu/simd512
import ./clearance { Reach }
import ./graph { AccessSize }
import ./lanes { Lanes, Slot, Tile, get, put, vector_of, vector_size }
import ./schedule { Route }
import ./span { Pass }

// Where one lane's pass goes, in a loop on its own. The first lane has the pass at `column`.
pub inline fn position(
  reach: Reach,
  route: Route,
  column: Pass,
  slots: [Lanes],
  lane: Size,
) -> Int {
  reach.origin + match route {
    :strided(_) => (column + lane) * reach.step
    :indexed(columns, _) => Int(slots[columns][lane])
    :scattered(columns, rows) => slots[rows][lane] * reach.stride + slots[columns][lane]
  }
}

inline fn row_start(reach: Reach, rows: Slot?, tile: Tile, slots: [Lanes], row: Size) -> Int {
  listed = if rows is some(slot) { slots[slot][tile.row_lane + row] * reach.stride } else { 0 }
  reach.origin + (tile.row + row) * reach.row_step + tile.column * reach.step + listed
}

pub simd fn load(
  buffer: [u8],
  reach: Reach,
  route: Route,
  size: AccessSize,
  tile: Tile,
  edit slots: [Lanes],
  out: Slot,
) {
  simd512.enable()
  simd.enable_gathers()
  if tile.columns >= vector_size {
    if route is :strided(rows) {
      is_done = specialize_layout(
        size,
        reach.step,
        (known_size, step) => for row in 0..tile.rows {
          at = row_start(reach, rows, tile, slots, row)
          bytes = buffer[at..at + (tile.columns - 1) * step + known_size]
          each_vector_in_row(tile, column => {
            part = bytes[column * step..][..(vector_size - 1) * step + known_size]
            values = vector_of(k => read_bytes(part, k * step, known_size))
            put(edit slots[out], row * tile.columns + column, values)
          })
        },
      )

      if is_done { return }
    } else if route is :indexed(columns, rows) and reach.has_word {
      mask = i32.wrap((1 << (8 * size)) - 1)
      for row in 0..tile.rows {
        at = row_start(reach, rows, tile, slots, row)
        bytes = buffer[at + reach.columns.low..at + reach.columns.high + 4]
        each_vector_in_row(tile, column => {
          lane = row * tile.columns + column
          wanted = get(slots[columns], lane)
          words = pick_words(bytes, vector_of(k => wanted[k] -% reach.columns.low))
          put(edit slots[out], lane, vector_of(k => words[k] & mask))
        })
      }

      return
    }
  }

  specialize_size(
    size,
    known => each_position(reach, route, tile, edit slots, (edit all, lane, at) => {
      all[out][lane] = read_bytes(buffer, at, known)
    }),
  )
}

const nearby_words = 2 * vector_size

// Neighboring passes usually read neighboring pixels, which two vectors and a shuffle can fetch.
inline fn pick_words(bytes: [u8], positions: lanes.Vector) -> lanes.Vector {
  start = min(Int(min(positions[0], positions[vector_size - 1])), bytes.size - 4 * nearby_words)
  offsets = vector_of(k => positions[k] -% i32.wrap(start))
  if start < 0 or masks.bitmask_x16(k => offsets[k] & ~(4 * (nearby_words - 1)) != 0) != 0 {
    return vector_of(k => i32.wrap(bytes.load_le32(positions[k])))
  }

  part = bytes[start..][..4 * nearby_words]
  var words = [i32(0); nearby_words]
  for k in 0..nearby_words { words[k] = i32.wrap(part.load_le32(4 * k)) }
  vector_of(k => words[Int((offsets[k] >> 2) & (nearby_words - 1))])
}

pub simd fn store(
  edit buffer: [u8],
  reach: Reach,
  route: Route,
  size: AccessSize,
  tile: Tile,
  edit slots: [Lanes],
  from: Slot,
) {
  simd512.enable()
  if tile.columns >= vector_size and route is :strided(rows) and reach.step == size {
    specialize_size(
      size,
      known => for row in 0..tile.rows {
        at = row_start(reach, rows, tile, slots, row)
        edit bytes = buffer[at..at + tile.columns * known]
        each_vector_in_row(tile, column => {
          values = get(slots[from], row * tile.columns + column)
          edit part = bytes[column * known..][..vector_size * known]
          for k in 0..vector_size { write_bytes(edit part, k * known, known, values[k]) }
        })
      },
    )

    return
  }

  specialize_size(
    size,
    known => each_position(reach, route, tile, edit slots, (edit all, lane, at) => {
      write_bytes(edit buffer, at, known, all[from][lane])
    }),
  )
}

pub fn tally(
  edit buffer: [u8],
  reach: Reach,
  route: Route,
  size: AccessSize,
  tile: Tile,
  edit slots: [Lanes],
  amounts: Slot,
) {
  specialize_size(
    size,
    known => each_position(reach, route, tile, edit slots, (edit all, lane, at) => {
      add_to_bytes(edit buffer, at, known, all[amounts][lane])
    }),
  )
}

// Calls `f` with the first column of each vector in a row. The last vector may overlap the one
// before, so that no byte past the row's last pass is touched.
inline fn each_vector_in_row(tile: Tile, f: fn(Size)) {
  require tile.columns >= vector_size

  var column: Size = 0
  while column + vector_size < tile.columns {
    f(column)
    column += vector_size
  }

  f(tile.columns - vector_size)
}

// Calls `f` with each pass's lane and position, in order.
inline fn each_position(
  reach: Reach,
  route: Route,
  tile: Tile,
  edit slots: [Lanes],
  f: fn(edit [Lanes], Size, Int),
) {
  match route {
    :strided(rows) => for row in 0..tile.rows {
      var at = row_start(reach, rows, tile, slots, row)
      for lane in row * tile.columns..(row + 1) * tile.columns {
        f(edit slots, lane, at)
        at += reach.step
      }
    }
    :indexed(columns, none) if reach.row_step == 0 => for lane in 0..tile.count() {
      f(edit slots, lane, reach.origin + slots[columns][lane])
    }
    :indexed(columns, rows) => for row in 0..tile.rows {
      at = row_start(reach, rows, tile, slots, row)
      for lane in row * tile.columns..(row + 1) * tile.columns {
        f(edit slots, lane, at + slots[columns][lane])
      }
    }
    :scattered(columns, rows) => for lane in 0..tile.count() {
      f(edit slots, lane, reach.origin + slots[rows][lane] * reach.stride + slots[columns][lane])
    }
  }
}

pub inline fn read_bytes(buffer: [u8], at: Int, size: AccessSize) -> i32 {
  match size {
    1 => i32(buffer[at])
    2 => i32(buffer.load_le16(at))
    3 => i32(buffer.load_le16(at)) | (i32(buffer[at + 2]) << 16)
    else => i32.wrap(buffer.load_le32(at))
  }
}

pub inline fn write_bytes(edit buffer: [u8], at: Int, size: AccessSize, value: i32) {
  match size {
    1 => buffer[at] = u8.wrap(value)
    2 => buffer.store_le16(at, u16.wrap(value))
    3 => {
      buffer.store_le16(at, u16.wrap(value))
      buffer[at + 2] = u8.wrap(value >> 16)
    }
    else => buffer.store_le32(at, u32.wrap(value))
  }
}

pub inline fn add_to_bytes(edit buffer: [u8], at: Int, size: AccessSize, amount: i32) {
  write_bytes(edit buffer, at, size, read_bytes(buffer, at, size) +% amount)
}

// Calls a closure with a literal, so that each size gets a loop of its own.
inline fn specialize_size(size: AccessSize, body: fn(AccessSize)) {
  match size {
    1 => body(1)
    2 => body(2)
    3 => body(3)
    else => body(4)
  }
}

// Does the same with a size and a step, if they're a usual layout of pixels, and says if they are.
inline fn specialize_layout(size: AccessSize, step: Int, body: fn(AccessSize, Size)) -> Bool {
  match (size, step) {
    (_, 1) => specialize_size(size, known => body(known, 1))
    (_, 2) => specialize_size(size, known => body(known, 2))
    (_, 3) => specialize_size(size, known => body(known, 3))
    (_, 4) => specialize_size(size, known => body(known, 4))
    (3, 8) => body(3, 8)
    (4, 8) => body(4, 8)
    (4, 12) => body(4, 12)
    (3, 16) => body(3, 16)
    (4, 16) => body(4, 16)
    else => return false
  }

  true
}
