// Where one access of a cleared loop goes. A Reach can only be made by checking the access against
// its window, and every position that it leads to is proved to be inside.
part reach_laws

import ./bytecode { Space }
import ./graph { AccessSize, Place }
import ./spaces { Spaces }
import ./span { Pass, Passes, Plane, Span, anything, plane_is_in_span }
import ./window { Extent, Frame }

// The passes that are cleared together. A loop on its own is one row.
pub data Grid { rows: Passes, columns: Passes }

// What's known of an access's column or its row. A listed one is computed into a slot.
pub type Track = stepping(Plane) | listed(Span)

// Whether the coordinate may have this value on a pass.
pub spec fn Track.has(self, row: Pass, column: Pass, value: i32) -> Bool {
  match self {
    :stepping(plane) => value == plane.at(row, column)
    :listed(span) => span.has(value)
  }
}

pub fn Track.span(self, grid: Grid) -> Span {
  match self {
    :stepping(plane) => plane.span(grid.rows, grid.columns)
    :listed(span) => span
  }
}

// The least value on each pass.
fn Track.plane(self) -> Plane {
  match self {
    :stepping(plane) => plane
    :listed(span) => Plane { first: span.low }
  }
}

fn Track.listed_span(self) -> Span {
  if self is :listed(span) { span } else { Span { low: 0, high: 0 } }
}

// A window's bytes, in a buffer that has had its first `skipped` bytes cut off.
pub spec data Area { frame: Frame, skipped: Int }

// The access is at `origin` on the first pass, and moves by `step` along a row of passes and by
// `row_step` to the next. A listed column or row is in `columns` or `rows`, and counts from the
// lowest one there. All of its bytes are from `low` up to `end`.
pub type Reach {
  pub readonly space: Space,
  pub readonly size: AccessSize,
  pub readonly low: Int,
  pub readonly end: Int,
  pub readonly origin: Int,
  pub readonly step: Int,
  pub readonly row_step: Int,
  pub readonly stride: Extent,
  pub readonly columns: Span,
  pub readonly rows: Span,
  // The window has four bytes wherever the access begins.
  pub readonly has_word: Bool,
  // The passes of a row go forward, and the window has any bytes between them.
  pub readonly is_solid: Bool,
  pub readonly grid: ProofOnly<Grid>,
  pub readonly area: ProofOnly<Area>,
}
  claim not @is_solid or @step > 0
  claim every row in 0..@grid.rows {
    every column in 0..@grid.columns {
      every down in 0..=@rows.high - @rows.low { @is_inside(row, column, down) }
    }
  }

// Where a pass goes, if its listed row is `down` from the lowest, and its listed column is lowest.
pub spec fn Reach.position(self, row: Int, column: Int, down: Int) -> Int {
  @origin + row * @row_step + column * @step + down * @stride
}

pub spec fn Reach.is_inside(self, row: Int, column: Int, down: Int) -> Bool {
  at = @position(row, column, down)
  @allows(at)
    and @low <= at <= @end - @size - @spread()
    and (not @is_solid or @owns(at, (@grid.columns - 1 - column) * @step + @size))
}

// How far apart the listed columns may be.
pub spec fn Reach.spread(self) -> Int { @columns.high - @columns.low }

// Whether the window has what's needed for every listed column, if the lowest is here.
pub spec fn Reach.allows(self, at: Int) -> Bool {
  @owns(at, @spread() + (if @has_word { 4 } else { @size }))
}

pub spec fn Reach.owns(self, at: Int, size: Int) -> Bool {
  every byte in at..at + size { @area.covers(byte) }
}

pub spec fn Area.covers(self, at: Int) -> Bool { @frame.covers(at + @skipped) }

// Whether the window has what's needed for the rest of a row of passes, if this column's is here.
pub spec fn Reach.begins(self, at: Int, column: Int) -> Bool {
  left = @grid.columns - column
  @allows(at)
    and (every later in 0..left { @allows(at + later * @step) })
    and (not @is_solid or @owns(at, (left - 1) * @step + @size))
}

// Whether a buffer is the same as before, apart from the bytes of the window.
pub spec fn Reach.spares(self, before: [u8], after: [u8]) -> Bool {
  after.size == before.size
    and every at in 0..after.size { after[at] == before[at] or @area.covers(at) }
}

// A byte that's loaded or stored on some pass. `down` is as for `Reach.position`.
pub spec data Touch { row: Int, column: Int, down: Int, at: Int }

pub spec fn Reach.makes(self, touch: Touch) -> Bool {
  first = @position(touch.row, touch.column, touch.down)
  0 <= touch.row < @grid.rows
    and 0 <= touch.column < @grid.columns
    and 0 <= touch.down <= @rows.high - @rows.low
    and first <= touch.at < first + @spread() + @size
}

// Whether the pass alone decides where the access goes.
pub fn Reach.is_regular(self) -> Bool { @columns.low == @columns.high and @rows.low == @rows.high }

pub spec fn Reach.is_of(self, spaces: Spaces) -> Bool {
  @area.skipped == 0 and spaces.window(@space) == @area.frame
}

// Returns none unless the access is inside the frame on every pass, wherever its tracks allow.
pub fn Reach.new(frame: Frame, place: Place, across: Track, down: Track, grid: Grid) -> Reach? {
  claim if result is some(reach) {
    reach.area == Area { frame, skipped: 0 }
      and reach.grid == grid
      and reach.space == place.space
      and reach.size == place.size
  }

  columns = across.span(grid)
  (low, end) = try locate_all(frame, columns, place.offset, down.span(grid), place.size)
  (column, row) = (across.plane(), down.plane())
  step = row.step * frame.stride + column.step
  reach = Reach {
    space: place.space,
    size: place.size,
    low,
    end,
    origin: frame.start + place.offset + row.first * frame.stride + column.first,
    step,
    row_step: row.row_step * frame.stride + column.row_step,
    stride: frame.stride,
    columns: across.listed_span(),
    rows: down.listed_span(),
    has_word: Int(columns.high) + place.offset + 4 <= frame.width,
    is_solid: step > 0 and (row.step == 0 or step == place.size),
    grid: proof_only(grid),
    area: proof_only(Area { frame, skipped: 0 }),
  }

  spec access = Located { frame, place, across, down, grid, low, end }
  prove every r in 0..grid.rows {
    every c in 0..grid.columns {
      every lower in 0..=reach.rows.high - reach.rows.low { reach.is_inside(r, c, lower) }
    }
  } by {
    pass_is_inside(access, r, c, lower)
    if reach.is_solid { row_is_inside(access, r, c, lower) }
  }

  reach
}

// The same access in some of its rows, in a buffer that has had `skipped` bytes cut off its front.
pub fn Reach.part(self, top: Pass, rows: Passes, skipped: Int) -> Reach {
  proved require top + rows <= @grid.rows
  claim result.grid == Grid { ..@grid, rows } and result.space == @space
  claim result.area == Area { ..@area, skipped: @area.skipped + skipped }
  claim every touch: Touch {
    result.makes(touch)
      == (0 <= touch.row < rows
        and @makes(Touch { ..touch, row: top + touch.row, at: touch.at + skipped }))
  }

  prove every row in 0..rows {
    every column in 0..@grid.columns {
      every down in 0..=@rows.high - @rows.low { @is_inside(top + row, column, down) }
    }
  }

  Reach {
    ..self,
    low: @low - skipped,
    end: @end - skipped,
    origin: @origin + top * @row_step - skipped,
    grid: proof_only(Grid { ..@grid, rows }),
    area: proof_only(Area { ..@area, skipped: @area.skipped + skipped }),
  }
}

// The same access, where its buffer has been lent as a source.
pub fn Reach.in_source(self, number: u8) -> Reach { Reach { ..self, space: :source(number) } }

// Where a pass goes, if its listed row is `down` from the lowest, and its listed column is lowest.
pub inline fn Reach.at(self, row: Pass, column: Pass, down: Int = 0) -> Int {
  proved require row < @grid.rows, column < @grid.columns, 0 <= down <= @rows.high - @rows.low
  claim result == @position(row, column, down) and @begins(result, column)

  proof pass_begins_row(self, row, column, down)
  @origin + row * @row_step + column * @step + down * @stride
}

// Says whether a store goes to the memory, or else to the canvas.
pub inline fn Reach.writes_memory(self) -> Bool {
  claim result or @space is :target(_)

  if @space is :source(_) { panic("a routine that stores to a source is refused") }
  @space is :memory
}

// How far a listed column is from the lowest. What's in a slot isn't proved to be the value that
// was cleared, so this makes sure that a bug there can't reach outside the window.
pub inline fn Reach.across(self, column: i32) -> Int {
  claim 0 <= result <= @spread()

  if not @columns.has(column) { panic("a listed column is one that was cleared") }
  Int(column) - @columns.low
}

// The same for a listed row.
pub inline fn Reach.down(self, row: i32) -> Int {
  claim 0 <= result <= @rows.high - @rows.low

  if not @rows.has(row) { panic("a listed row is one that was cleared") }
  Int(row) - @rows.low
}

// Returns where the bytes begin and end that an access can touch, at any of these columns and rows,
// or none if one of them is outside the frame. A frame is a rectangle, so two corners decide it.
fn locate_all(
  frame: Frame,
  columns: Span,
  offset: i32,
  rows: Span,
  size: AccessSize,
) -> (Int, Int)? {
  claim (result is not none) == every column in columns.low..=columns.high {
    every row in rows.low..=rows.high { frame.locate(column + offset, row, size) is not none }
  }

  claim if result is some((low, end)) {
    every column in columns.low..=columns.high {
      every row in rows.low..=rows.high {
        frame.locate(column + offset, row, size) is some(at) and low <= at <= end - size
      }
    }
  }

  low = try frame.locate(Int(columns.low) + offset, rows.low, size)
  high = try frame.locate(Int(columns.high) + offset, rows.high, size)
  (low, high + size)
}
