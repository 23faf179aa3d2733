// Moves a tile's values between a slot and a buffer.
import masks
import cpu/simd
import cpu/simd512
import ./graph { AccessSize }
import ./lanes { Count, Lanes, Slot, Tile, Vector, batch_size, get, put, vector_of, vector_size }
import ./operation { byte_of }
import ./reach { Grid, Reach, later_pass_is_inside, pass_begins_row }
import ./reader { Reader, read_bytes }
import ./schedule { Route, Transfer }
import ./span { Pass, Span }

pub const cache_line = 64

// Whether a tile's passes are among those that were cleared. Only a strided access depends on its
// column, so a byte table's 256 lanes may be more than a row has.
pub spec fn is_cleared(tile: Tile, route: Route, grid: Grid) -> Bool {
  tile.row + tile.rows <= grid.rows
    and tile.column + (if route is :strided(_) { tile.columns } else { 1 }) <= grid.columns
}

// Where one lane's pass goes, in a loop on its own. The first lane has the pass at `column`.
pub inline fn position(
  reach: Reach,
  route: Route,
  column: Pass,
  slots: [Lanes],
  lane: Size,
) -> Int {
  proved require column + lane < reach.grid.columns
  claim reach.owns(result, reach.size)

  match route {
    :strided(_) => reach.at(0, column + lane)
    :indexed(columns, _) => reach.at(0, 0) + reach.across(slots[columns][lane])
    :scattered(columns, rows) => {
      reach.at(0, 0, reach.down(slots[rows][lane])) + reach.across(slots[columns][lane])
    }
  }
}

inline fn row_start(reach: Reach, rows: Slot?, tile: Tile, slots: Others, row: Size) -> Int {
  proved require tile.row + row < reach.grid.rows, tile.column < reach.grid.columns
  claim reach.begins(result, tile.column)

  down = if rows is some(slot) { reach.down(slots.get(slot)[tile.row_lane + row]) } else { 0 }
  reach.at(tile.row + row, tile.column, down)
}

// Where each row of a tile begins. One that's at least a vector wide has no more rows than this.
// `ahead` is about how much further on the tile after next is. The processor is asked to fetch
// that, since it doesn't foresee a jump to another row. Asking reads nothing, so it may be outside.
data Starts { of_row: [Int; batch_size / vector_size], ahead: Int }

spec fn Starts.are_of(self, reach: Reach, tile: Tile) -> Bool {
  tile.rows <= batch_size / vector_size
    and every row in 0..tile.rows { reach.begins(@of_row[row], tile.column) }
}

inline fn row_starts(reach: Reach, rows: Slot?, tile: Tile, slots: [Lanes]) -> Starts {
  proved require tile.row + tile.rows <= reach.grid.rows, tile.column < reach.grid.columns
  claim result.are_of(reach, tile)

  var of_row = [0; batch_size / vector_size]
  at = reach.at(tile.row, tile.column)
  some(slot) = rows else {
    for row in 0..tile.rows {
      of_row[row] = at + row * reach.row_step
      proof pass_begins_row(reach, tile.row + row, tile.column, 0)
    }

    return Starts { of_row, ahead: 2 * tile.rows * reach.row_step }
  }

  // The later row may be a leftover, which only makes for a wasted fetch.
  listed = slots[slot][tile.row_lane..]
  for row in 0..tile.rows {
    invariant row <= of_row.size
      and every done in 0..row { reach.begins(of_row[done], tile.column) }

    down = reach.down(listed[row])
    of_row[row] = at + row * reach.row_step + down * reach.stride
    proof pass_begins_row(reach, tile.row + row, tile.column, down)
  }

  Starts { of_row, ahead: (listed[min(2 * tile.rows, vector_size)] -% listed[0]) * reach.stride }
}

pub inline fn load(
  from: Reader,
  reach: Reach,
  way: Transfer,
  tile: Tile,
  edit slots: [Lanes],
  out: Slot,
) {
  proved require from.is_for(reach)
  proved require is_cleared(tile, way.route, reach.grid)

  if tile.columns >= vector_size {
    if way.route is :strided(rows) and reach.is_solid {
      starts = row_starts(reach, rows, tile, slots)
      if load_strided(from, reach, starts, tile, edit slots[out]) { return }
    } else if way.route is :indexed(columns, rows) and (reach.has_word or way.has_same_columns) {
      starts = row_starts(reach, rows, tile, slots)
      return slots.edit_two(columns, out, (edit wanted, edit values) => {
        load_indexed(from, reach, starts, wanted, way, tile, edit values)
      })
    }
  }

  load_singly(from, reach, way.route, tile, edit slots, out)
}

// Returns false, having done nothing, unless the pixels have a usual layout.
simd fn load_strided(
  from: Reader,
  reach: Reach,
  starts: Starts,
  tile: Tile,
  edit out: Lanes,
) -> Bool {
  require tile.columns >= vector_size
  proved require from.is_for(reach)
  proved require starts.are_of(reach, tile), reach.is_solid
  proved require tile.column + tile.columns <= reach.grid.columns

  simd512.enable()
  specialize_layout(
    reach.size,
    reach.step,
    (known, step) => for row in 0..tile.rows {
      start = starts.of_row[row]
      bytes = from.bytes(start, (tile.columns - 1) * step + known)
      edit lanes_of_row = out[row * tile.columns..][..tile.columns]
      each_vector_in_row(tile, column => {
        for line in 0..step.ceil_div(4) {
          from.prefetch(start +% starts.ahead +% (column * step + line * cache_line))
        }

        part = bytes[column * step..][..(vector_size - 1) * step + known]
        values = vector_of(k => read_bytes(part, k * step, known))
        for k in 0..vector_size { lanes_of_row[column + k] = values[k] }
      })
    },
  )
}

// Neighboring passes usually read neighboring pixels, which a load and a shuffle can fetch. Where
// the window has a word for every pass, that's read, and the bytes that were asked for are kept.
simd fn load_indexed(
  from: Reader,
  reach: Reach,
  starts: Starts,
  columns: Lanes,
  way: Transfer,
  tile: Tile,
  edit out: Lanes,
) {
  require tile.columns >= vector_size
  proved require from.is_for(reach)
  proved require starts.are_of(reach, tile)

  simd512.enable()
  simd.enable_gathers()
  (span, mask) = (reach.columns, i32.wrap((1 << (8 * reach.size)) - 1))
  spread = Int(span.high) - span.low
  has_same_words = way.has_same_columns and reach.has_word
  each_vector_in_row(tile, column => {
    wanted = get(columns, column)
    lowest = min(columns[column], columns[column + vector_size - 1])
    if has_same_words and nearby_start(wanted, lowest, span, 4, vector_size) is some(first) {
      shuffle_words<vector_size>(from, reach, starts, first, wanted, mask, tile, column, edit out)
    } else if has_same_words and nearby_start(wanted, lowest, span, 4, wide_size) is some(first) {
      shuffle_words<wide_size>(from, reach, starts, first, wanted, mask, tile, column, edit out)
    } else if way.has_same_columns
        and reach.size == 1
        and nearby_start(wanted, lowest, span, 1, cache_line) is some(first) {
      shuffle_bytes(from, reach, starts, first, wanted, tile, column, edit out)
    } else {
      for row in 0..tile.rows {
        (start, lane) = (starts.of_row[row], row * tile.columns + column)
        if reach.has_word {
          (bytes, places) = (from.bytes(start, spread + 4), get(columns, lane))
          put(
            edit out,
            lane,
            vector_of(k => i32.wrap(bytes.load_le32(places[k] -% span.low)) & mask),
          )
        } else {
          specialize_size(reach.size, known => {
            (bytes, places) = (from.bytes(start, spread + known), get(columns, lane))
            put(edit out, lane, vector_of(k => read_bytes(bytes, places[k] -% span.low, known)))
          })
        }
      }
    }
  })
}

const wide_size = 2 * vector_size

// Returns the first of `count` columns, `step` apart and all inside the span, if they include every
// wanted one. Both numbers are powers of two.
inline fn nearby_start(wanted: Vector, lowest: i32, span: Span, step: Size, count: Size) -> i32? {
  claim if result is some(first) {
    span.low <= first and first + step * (count - 1) <= span.high
  }

  last = i32(step * (count - 1))
  first = min(Int(lowest), Int(span.high) - last)
  if first < span.low { return none }
  strays = masks.bitmask_x16(k => (wanted[k] -% i32(first)) & ~last != 0)
  if strays == 0 { i32(first) } else { none }
}

inline fn shuffle_bytes(
  from: Reader,
  reach: Reach,
  starts: Starts,
  first: i32,
  wanted: Vector,
  tile: Tile,
  column: Size,
  edit out: Lanes,
) {
  proved require from.is_for(reach)
  proved require starts.are_of(reach, tile)
  proved require reach.columns.low <= first <= reach.columns.high - (cache_line - 1)

  across = Int(first) - reach.columns.low
  var picks = [u8(0); vector_size]
  for k in 0..vector_size { picks[k] = u8.wrap(wanted[k] -% first) }
  for row in 0..tile.rows {
    part = from.bytes(starts.of_row[row] + across, cache_line)
    var bytes = [u8(0); cache_line], found = [u8(0); vector_size]
    for k in 0..cache_line { bytes[k] = part[k] }
    for k in 0..vector_size { found[k] = bytes[picks[k] % cache_line] }
    put(edit out, row * tile.columns + column, vector_of(k => i32(found[k])))
  }
}

inline fn shuffle_words<count>(
  from: Reader,
  reach: Reach,
  starts: Starts,
  first: i32,
  wanted: Vector,
  mask: i32,
  tile: Tile,
  column: Size,
  edit out: Lanes,
) {
  proved require from.is_for(reach)
  proved require starts.are_of(reach, tile), reach.has_word
  proved require reach.columns.low <= first <= reach.columns.high - 4 * (count - 1)

  across = Int(first) - reach.columns.low
  picks = vector_of(k => (wanted[k] -% first) >> 2)
  for row in 0..tile.rows {
    part = from.bytes(starts.of_row[row] + across, 4 * count)
    for at in 0..4 * count by cache_line {
      from.prefetch(starts.of_row[row] +% across +% starts.ahead +% at)
    }

    var words = [i32(0); count]
    for k in 0..count { words[k] = i32.wrap(part.load_le32(4 * k)) }
    put(
      edit out,
      row * tile.columns + column,
      vector_of(k => words[Int(picks[k]) & (count - 1)] & mask),
    )
  }
}

fn load_singly(
  from: Reader,
  reach: Reach,
  route: Route,
  tile: Tile,
  edit slots: [Lanes],
  out: Slot,
) {
  proved require from.is_for(reach)
  proved require is_cleared(tile, route, reach.grid)

  slots.edit_item(out, (edit before, edit values, edit after) => {
    specialize_size(
      reach.size,
      known => each_position(reach, route, tile, Others { before, after }, (lane, at) => {
        values[lane] = from.number(at, known)
      }),
    )
  })
}

pub inline fn store(
  edit buffer: [u8],
  reach: Reach,
  route: Route,
  tile: Tile,
  slots: [Lanes],
  from: Slot,
) {
  proved require is_cleared(tile, route, reach.grid)
  claim reach.spares(old buffer, buffer)

  if tile.columns >= vector_size
      and route is :strided(rows)
      and reach.is_solid
      and reach.step == reach.size {
    store_adjoining(edit buffer, row_starts(reach, rows, tile, slots), reach, tile, slots[from])
  } else {
    store_singly(edit buffer, reach, route, tile, slots, from)
  }
}

simd fn store_adjoining(edit buffer: [u8], starts: Starts, reach: Reach, tile: Tile, from: Lanes) {
  require tile.columns >= vector_size
  proved require starts.are_of(reach, tile), tile.column + tile.columns <= reach.grid.columns
  proved require reach.is_solid, reach.step == reach.size
  claim reach.spares(old buffer, buffer)

  simd512.enable()
  specialize_size(
    reach.size,
    known => for row in 0..tile.rows {
      invariant reach.spares(old buffer, buffer)

      start = starts.of_row[row]
      prove reach.owns(start, tile.columns * known)
      for at in 0..tile.columns * known by cache_line { buffer.prefetch(start + starts.ahead + at) }
      edit bytes = buffer[start..][..tile.columns * known]
      values = from[row * tile.columns..][..tile.columns]
      each_vector_in_row(tile, column => {
        vector = vector_of(k => values[column + k])
        edit part = bytes[column * known..][..vector_size * known]
        for k in 0..vector_size { write_bytes(edit part, k * known, known, vector[k]) }
      })
    },
  )
}

fn store_singly(
  edit buffer: [u8],
  reach: Reach,
  route: Route,
  tile: Tile,
  slots: [Lanes],
  from: Slot,
) {
  proved require is_cleared(tile, route, reach.grid)
  claim reach.spares(old buffer, buffer)

  values = slots[from]
  specialize_size(
    reach.size,
    known => each_position(reach, route, tile, Others { before: slots }, (lane, at) => {
      invariant reach.spares(old buffer, buffer)

      write_bytes(edit buffer, at, known, values[lane])
    }),
  )
}

pub fn tally(
  edit buffer: [u8],
  reach: Reach,
  route: Route,
  tile: Tile,
  slots: [Lanes],
  from: Slot,
) {
  proved require is_cleared(tile, route, reach.grid)
  claim reach.spares(old buffer, buffer)

  amounts = slots[from]
  specialize_size(
    reach.size,
    known => each_position(reach, route, tile, Others { before: slots }, (lane, at) => {
      invariant reach.spares(old buffer, buffer)

      add_to_bytes(edit buffer, at, known, amounts[lane])
    }),
  )
}

// Calls `f` with the first column of each vector in a row. The last vector may overlap the one
// before, so that no byte past the row's last pass is touched.
inline fn each_vector_in_row(tile: Tile, f: fn(Size)) {
  require tile.columns >= vector_size

  var column: Size = 0
  while column + vector_size < tile.columns {
    f(column)
    column += vector_size
  }

  f(tile.columns - vector_size)
}

// The slots on either side of one that's being written.
data Others { before: [Lanes], after: [Lanes] = [] }

inline fn Others.get(self, slot: Slot) -> read Lanes {
  if slot < @before.size { return @before[slot] }
  @after.get(slot - @before.size - 1) else panic("a load doesn't write a slot that it reads")
}

// Calls `f` with each pass's lane and position, in order.
inline fn each_position(reach: Reach, route: Route, tile: Tile, slots: Others, f: fn(Size, Int)) {
  proved require is_cleared(tile, route, reach.grid)

  match route {
    // A sweep's tiles have one pass from each row.
    :strided(none) if tile.columns == 1 => {
      var at = reach.at(tile.row, tile.column)
      for row in 0..tile.rows {
        invariant at == reach.position(tile.row + row, tile.column, 0)

        proof pass_begins_row(reach, tile.row + row, tile.column, 0)
        f(row, at)
        at += reach.row_step
      }
    }
    :strided(rows) => for row in 0..tile.rows {
      var at = row_start(reach, rows, tile, slots, row)
      spec start = at
      for column in 0..tile.columns {
        invariant at == start + column * reach.step

        proof later_pass_is_inside(reach, start, tile.column, column)
        f(row * tile.columns + column, at)
        at += reach.step
      }
    }
    :indexed(slot, rows) => {
      columns = slots.get(slot)
      check_lanes(columns, tile.count(), reach.columns)
      if rows is none and reach.row_step == 0 {
        at = reach.at(0, 0) - reach.columns.low
        for lane in 0..tile.count() { f(lane, at + columns[lane]) }
        return
      }

      for row in 0..tile.rows {
        at = row_start(reach, rows, tile, slots, row) - reach.columns.low
        for lane in row * tile.columns..(row + 1) * tile.columns { f(lane, at + columns[lane]) }
      }
    }
    :scattered(column_slot, row_slot) => {
      (columns, rows) = (slots.get(column_slot), slots.get(row_slot))
      check_lanes(columns, tile.count(), reach.columns)
      check_lanes(rows, tile.count(), reach.rows)
      stride = reach.stride
      at = reach.origin - reach.rows.low * stride - reach.columns.low
      for lane in 0..tile.count() {
        proof pass_begins_row(reach, 0, 0, rows[lane] - reach.rows.low)
        f(lane, at + (rows[lane] * stride + columns[lane]))
      }
    }
  }
}

// Does what `Reach.across` and `down` do, for a whole tile at once.
simd fn check_lanes(listed: Lanes, count: Count, cleared: Span) {
  claim every lane in 0..count { cleared.has(listed[lane]) }

  simd512.enable()
  found = lanes.extremes(listed, count)
  if found.join(cleared) != cleared { panic("a listed coordinate is one that was cleared") }
}

pub inline fn write_bytes(edit buffer: [u8], at: Int, size: AccessSize, value: i32) {
  claim every other in 0..buffer.size {
    at <= other < at + size or buffer[other] == (old buffer)[other]
  }

  claim every k in 0..size { buffer[at + k] == byte_of(value, k) }

  match size {
    1 => buffer[at] = u8.wrap(value)
    2 => buffer.store_le16(at, u16.wrap(value))
    3 => {
      buffer.store_le16(at, u16.wrap(value))
      buffer[at + 2] = u8.wrap(value >> 16)
    }
    else => buffer.store_le32(at, u32.wrap(value))
  }
}

pub inline fn add_to_bytes(edit buffer: [u8], at: Int, size: AccessSize, amount: i32) {
  claim every other in 0..buffer.size {
    at <= other < at + size or buffer[other] == (old buffer)[other]
  }

  write_bytes(edit buffer, at, size, read_bytes(buffer, at, size) +% amount)
}

// Calls a closure with a literal, so that each size gets a loop of its own.
inline fn specialize_size(size: AccessSize, body: fn(AccessSize)) {
  match size {
    1 => body(1)
    2 => body(2)
    3 => body(3)
    else => body(4)
  }
}

// Does the same with a size and a step, if they're a usual layout of pixels, and says if they are.
inline fn specialize_layout(size: AccessSize, step: Int, body: fn(AccessSize, Size)) -> Bool {
  match (size, step) {
    (_, 1) => specialize_size(size, known => body(known, 1))
    (_, 2) => specialize_size(size, known => body(known, 2))
    (_, 3) => specialize_size(size, known => body(known, 3))
    (_, 4) => specialize_size(size, known => body(known, 4))
    (3, 8) => body(3, 8)
    (4, 8) => body(4, 8)
    (4, 12) => body(4, 12)
    (3, 16) => body(3, 16)
    (4, 16) => body(4, 16)
    else => return false
  }

  true
}
