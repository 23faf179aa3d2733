// Proofs that a Reach leads to the positions that checked accesses would.
part of reach

// Each pass goes to the very position that a checked access would, if its column and its row have
// values that their tracks allow.
pub proof fn reach_is_exact(
  frame: Frame,
  place: Place,
  across: Track,
  down: Track,
  grid: Grid,
  row: Pass,
  column: Pass,
  x: i32,
  y: i32,
) {
  require row < grid.rows, column < grid.columns
  require across.has(row, column, x), down.has(row, column, y)
  claim if Reach(frame, place, across, down, grid) is some(reach) {
    frame.locate(x + place.offset, y, place.size) is some(at)
      and at == reach.position(row, column, down.beyond(y)) + across.beyond(x)
  }

  track_is_in_span(across, grid, row, column)
  track_is_in_span(down, grid, row, column)
  if Reach(frame, place, across, down, grid) is some(reach) {
    prove x == across.plane().exact(row, column) + across.beyond(x)
    prove y == down.plane().exact(row, column) + down.beyond(y)
    prove reach.position(row, column, down.beyond(y)) + across.beyond(x)
      == frame.start + y * frame.stride + x + place.offset
  }
}

// How far a coordinate is from the least that it can be on its pass.
pub spec fn Track.beyond(self, value: i32) -> Int {
  if self is :listed(span) { value - span.low } else { 0 }
}

proof fn track_is_in_span(track: Track, grid: Grid, row: Pass, column: Pass) {
  require row < grid.rows, column < grid.columns

  spec span = track.span(grid)
  spec least = track.plane().exact(row, column)
  claim span == anything or (span.low <= least and least + track.spread() <= span.high)
  claim if span != anything and track is :stepping(plane) { plane.at(row, column) == least }
}

// An access, and what `locate_all` has said of it.
spec data Located {
  frame: Frame,
  place: Place,
  across: Track,
  down: Track,
  grid: Grid,
  low: Int,
  end: Int,
}

spec fn Located.has(self, row: Int, column: Int, lower: Int) -> Bool {
  locate_all(@frame, @across.span(@grid), @place.offset, @down.span(@grid), @place.size)
      is some((low, end))
    and low == @low
    and end == @end
    and 0 <= row < @grid.rows
    and 0 <= column < @grid.columns
    and 0 <= lower <= @down.spread()
}

spec fn Track.spread(self) -> Int { @listed_span().high - @listed_span().low }

spec fn Located.x(self, row: Int, column: Int) -> Int {
  @across.plane().exact(row, column) + @place.offset
}

spec fn Located.y(self, row: Int, column: Int, lower: Int) -> Int {
  @down.plane().exact(row, column) + lower
}

spec fn Located.position(self, row: Int, column: Int, lower: Int) -> Int {
  @frame.start + @y(row, column, lower) * @frame.stride + @x(row, column)
}

spec fn Located.step(self) -> Int { @down.plane().step * @frame.stride + @across.plane().step }

spec fn Located.owns(self, at: Int, size: Int) -> Bool {
  every byte in at..at + size { @frame.covers(byte) }
}

proof fn pass_is_inside(access: Located, row: Pass, column: Pass, lower: Int) {
  require access.has(row, column, lower)

  spec x = access.x(row, column)
  spec y = access.y(row, column, lower)
  spec at = access.position(row, column, lower)
  spec last = x + access.across.spread()
  claim 0 <= y < access.frame.height
  claim 0 <= x and last <= access.across.span(access.grid).high + access.place.offset
  claim last + access.place.size <= access.frame.width
  claim access.low <= at and at + access.across.spread() + access.place.size <= access.end
  claim access.owns(at, access.frame.width - x)

  track_is_in_span(access.across, access.grid, row, column)
  track_is_in_span(access.down, access.grid, row, column)
  prove every byte in at..at + access.frame.width - x { access.frame.row_covers(y, byte) }
}

// The window has all the bytes from a pass to the last one in its row of passes.
proof fn row_is_inside(access: Located, row: Pass, column: Pass, lower: Int) {
  require access.has(row, column, lower), access.step() > 0
  require access.down.plane().step == 0 or access.step() == access.place.size

  spec at = access.position(row, column, lower)
  spec size = (access.grid.columns - 1 - column) * access.step() + access.place.size
  claim access.owns(at, size)

  if access.down.plane().step == 0 {
    pass_is_inside(access, row, column, lower)
  } else {
    prove every byte in at..at + size { access.frame.covers(byte) } by {
      later = (byte - at) / access.place.size
      pass_is_inside(access, row, column + later, lower)
    }
  }
}

pub proof fn pass_begins_row(reach: Reach, row: Int, column: Int, down: Int) {
  require 0 <= row < reach.grid.rows, 0 <= column < reach.grid.columns
  require 0 <= down <= reach.rows.high - reach.rows.low

  spec at = reach.position(row, column, down)
  claim reach.begins(at, column)

  prove every later in 0..reach.grid.columns - column { reach.allows(at + later * reach.step) } by {
    prove reach.is_inside(row, column + later, down)
  }
}

pub proof fn later_pass_is_inside(reach: Reach, start: Int, column: Int, later: Int) {
  require reach.begins(start, column), 0 <= later < reach.grid.columns - column
  claim reach.owns(start + later * reach.step, reach.size)
}
