// Runs a cleared loop, with no test of any window, divisor or fuel. A column or a row that's in a
// slot is only tested against the span that was cleared.
//
// It takes the passes in tiles, and does each step for a whole tile before the next step, apart
// from those in the loop's chain. That reorders the work, which is only safe because a cleared loop
// can't stop halfway.
import cpu/simd512
import ./graph { Scope }
import ./lanes { Count, Lanes, Slot, Tile, batch_size, lane_count }
import ./reach { Grid, Reach }
import ./reader { Reader }
import ./schedule { Schedule, Step, Steps }
import ./spaces { Spaces }
import ./span { Plane, Span }
import ./transfer

// If a row takes several tiles, this many rows are done together. They share the steps that depend
// only on the column, and are still few enough for the processor to fetch ahead.
const wide_band_rows = 32

// A loop that's been cleared.
pub type Job {
  pub readonly schedule: read Schedule,
  pub readonly planes: [Plane],
  pub readonly reaches: [Reach],
  pub readonly grid: Grid,
}
  claim every reach in @reaches { reach.grid == @grid }

pub fn Job.new(schedule: Schedule, planes: [Plane], reaches: [Reach], grid: Grid) -> Job {
  from schedule, planes, reaches
  proved require every reach in reaches { reach.grid == grid }

  Job { schedule, planes, reaches, grid }
}

// Whether the canvas is the same as before, apart from the windows that the job was cleared for.
pub spec fn Job.spares(self, before: [u8], after: [u8]) -> Bool {
  after.size == before.size
    and every at in 0..after.size { after[at] == before[at] or @may_write(at) }
}

pub spec fn Job.may_write(self, at: Int) -> Bool {
  any reach in @reaches { reach.space is :target(_) and reach.area.covers(at) }
}

// Whether a tile's passes are among those that were cleared, as far as these steps are concerned.
pub spec fn Job.clears(self, steps: [Step], tile: Tile) -> Bool {
  every step in steps {
    if step.action.transfer() is some(way) { transfer.is_cleared(tile, way.route, @grid) }
  }
}

// What a cleared loop changes, apart from bytes. The lists are reused from loop to loop.
pub type Scratch { pub slots: List<Lanes>, held: List<i32>, pub readonly fuel_spent: Int }

pub fn Scratch.new() -> Scratch { Scratch { slots: [], held: [], fuel_spent: 0 } }

pub fn Scratch.make_room(edit self, slots: Size) { @slots.grow_to(slots, [i32(0); lane_count]) }

pub simd fn Scratch.begin(edit self, job: Job) {
  simd512.enable()
  @make_room(job.schedule.slot_count)
  count = min(min(job.grid.rows, batch_size) * job.grid.columns, batch_size)
  for (slot, id) in job.schedule.constants {
    lanes.fill(edit @slots[slot], count, job.planes[id].first)
  }

  @fuel_spent = 0
}

// Computes every value of the schedule's coordinates, and returns the span of each. That touches no
// bytes, so the job needn't be cleared, as long as it can't divide by zero.
pub fn Scratch.measure(edit self, job: Job) -> List<Span> {
  (schedule, grid) = (job.schedule, job.grid)
  var spans: List<Span?> = schedule.coordinates.map(_ => none)
  @begin(job)
  for row in 0..grid.rows by batch_size {
    tile = Tile { row, rows: min(grid.rows - row, batch_size), column: 0, columns: 1 }
    @measure_tile(schedule.by_row(), :by_row, job, tile, edit spans)
  }

  for column in 0..grid.columns by batch_size {
    tile = Tile { row: 0, rows: 1, column, columns: min(grid.columns - column, batch_size) }
    @measure_tile(schedule.by_column(), :by_column, job, tile, edit spans)
  }

  spans.map(span => span else panic("a grid has a row and a column"))
}

simd fn Scratch.measure_tile(
  edit self,
  steps: [Step],
  scope: Scope,
  job: Job,
  tile: Tile,
  edit spans: [Span?],
) {
  proved require job.clears(steps, tile)

  var nowhere = Spaces.empty(), no_canvas = List<u8>()
  for at, step in steps {
    // No coordinate depends on a load, and any load may give 0, so that's safe to compute with.
    if step.action is :load(_) {
      lanes.fill(edit @slots[step.out], tile.count(), 0)
    } else {
      @run_by_step(steps[at..at + 1], job, tile, edit nowhere, edit no_canvas)
    }
  }

  for number, coordinate in job.schedule.coordinates {
    if coordinate.scope != scope { continue }
    found = lanes.extremes(@slots[coordinate.slot], tile.count())
    spans[number] = found.join(spans[number] else found)
  }
}

// Gives each of 256 lanes of a slot its own number, and runs steps that depend only on that.
pub fn Scratch.run_on_every_byte(
  edit self,
  job: Job,
  slot: Slot,
  steps: [Step],
  edit spaces: Spaces,
  edit canvas: [u8],
) {
  require steps.all(step => step.action.transfer()?.route is not some(:strided(_)))
  claim job.spares(old canvas, canvas)

  for byte in 0..256 { @slots[slot][byte] = i32(byte) }
  @run_by_step(
    steps,
    job,
    Tile { row: 0, rows: 1, column: 0, columns: 256 },
    edit spaces,
    edit canvas,
  )
}

// Runs rows whose passes are all independent.
pub fn Scratch.run_rows(edit self, job: Job, edit spaces: Spaces, edit canvas: [u8]) {
  claim job.spares(old canvas, canvas)

  (schedule, grid) = (job.schedule, job.grid)
  band_rows = if grid.columns <= batch_size { batch_size } else { wide_band_rows }
  for top in 0..grid.rows by band_rows {
    invariant job.spares(old canvas, canvas)

    band = Tile { row: top, rows: min(grid.rows - top, band_rows), column: 0, columns: 1 }
    @run_by_step(schedule.by_row(), job, band, edit spaces, edit canvas)
    for column in 0..grid.columns by batch_size {
      columns = min(grid.columns - column, batch_size)
      first = Tile { row: top, rows: min(batch_size / columns, band.rows), column, columns }
      @run_by_step(schedule.by_column(), job, first, edit spaces, edit canvas)
      for row_lane in 0..band.rows by first.rows {
        tile = Tile {
          ..first,
          row: top + row_lane,
          rows: min(first.rows, band.rows - row_lane),
          row_lane,
        }

        @run_by_step(schedule.by_pass(), job, tile, edit spaces, edit canvas)
      }
    }
  }
}

// Runs a loop on its own. The last pass's values are left in its lane.
pub fn Scratch.run_row(edit self, job: Job, chain: Steps?, edit spaces: Spaces, edit canvas: [u8]) {
  claim job.spares(old canvas, canvas)

  steps = job.schedule.steps[..]
  @held.clear()
  for id in job.schedule.held { @held.push(job.planes[id].first) }
  for column in 0..job.grid.columns by batch_size {
    tile = Tile { row: 0, rows: 1, column, columns: min(job.grid.columns - column, batch_size) }
    if chain is some(Steps { first, end }) {
      @run_by_step(steps[..first], job, tile, edit spaces, edit canvas)
      @run_by_pass(steps[first..end], job, tile, edit spaces, edit canvas)
    }

    @run_by_step(steps[chain?.end else 0..], job, tile, edit spaces, edit canvas)
  }
}

pub simd fn Scratch.run_by_step(
  edit self,
  steps: [Step],
  job: Job,
  tile: Tile,
  edit spaces: Spaces,
  edit canvas: [u8],
) {
  proved require job.clears(steps, tile)
  claim job.spares(old canvas, canvas)

  simd512.enable()
  count = tile.count()
  edit slots = @slots[..]
  for step in steps {
    out = step.out
    match step.action {
      :trace(id) => lanes.trace(edit slots[out], tile, job.planes[id])
      :spread(from) => lanes.spread(edit slots, out, from, tile)
      :compute(..) | :sum(_) | :select(_) => calculate(edit slots, step, count)
      :running(held, operation, by) => slots.edit_two(by, out, (edit amounts, edit totals) => {
        lanes.accumulate(operation, edit @held[held], amounts, count, edit totals)
      })
      :load(way) => {
        reach = job.reaches[way.access]
        transfer.load(Reader(reach, spaces, canvas), reach, way, tile, edit slots, out)
      }
      :store(from, way) => {
        reach = job.reaches[way.access]
        edit buffer = if reach.writes_memory() { spaces.memory[..] } else { canvas }
        transfer.store(edit buffer, reach, way.route, tile, slots, from)
      }
      :tally(amounts, way) => {
        reach = job.reaches[way.access]
        edit buffer = if reach.writes_memory() { spaces.memory[..] } else { canvas }
        transfer.tally(edit buffer, reach, way.route, tile, slots, amounts)
      }
      :spend(fuel) => @fuel_spent += lanes.total(slots[fuel], count)
    }
  }
}

// Does a step whose lanes each depend only on the same lane of other slots.
pub inline fn calculate(edit slots: [Lanes], step: Step, count: Count) {
  match step.action {
    :compute(operation, left, right) =>
      lanes.compute(edit slots, step.out, operation, left, right, count)
    :sum(sum) => lanes.add_up(edit slots, step.out, sum, count)
    :select(choice) => lanes.select(edit slots, step.out, choice, count)
    else => panic("the step isn't a calculation")
  }
}

// The tile is part of one row.
fn Scratch.run_by_pass(
  edit self,
  steps: [Step],
  job: Job,
  tile: Tile,
  edit spaces: Spaces,
  edit canvas: [u8],
) {
  proved require tile.column + tile.columns <= job.grid.columns
  claim job.spares(old canvas, canvas)

  edit slots = @slots[..]
  for k in 0..tile.columns {
    for handover in job.schedule.handovers { slots[handover.slot][k] = @held[handover.held] }
    for Step { out, action, .. } in steps {
      slots[out][k] = match action {
        :trace(id) => job.planes[id].at(0, tile.column + k)
        :spread(_) => panic("a loop on its own has no values by row")
        :compute(operation, left, right) => operation.apply(slots[left][k], slots[right][k])
        :sum(sum) => sum.at(slots, k)
        :select(choice) => choice.at(slots, k)
        :running(held, operation, by) => {
          @held[held] = operation.apply(@held[held], slots[by][k])
          @held[held]
        }
        :load(way) => {
          reach = job.reaches[way.access]
          at = transfer.position(reach, way.route, tile.column, slots, k)
          Reader(reach, spaces, canvas).number(at, reach.size)
        }
        :store(from, way) => {
          reach = job.reaches[way.access]
          at = transfer.position(reach, way.route, tile.column, slots, k)
          edit buffer = if reach.writes_memory() { spaces.memory[..] } else { canvas }
          transfer.write_bytes(edit buffer, at, reach.size, slots[from][k])
          continue
        }
        :tally(amounts, way) => {
          reach = job.reaches[way.access]
          at = transfer.position(reach, way.route, tile.column, slots, k)
          edit buffer = if reach.writes_memory() { spaces.memory[..] } else { canvas }
          transfer.add_to_bytes(edit buffer, at, reach.size, slots[amounts][k])
          continue
        }
        :spend(fuel) => {
          @fuel_spent += slots[fuel][k]
          continue
        }
      }
    }

    for handover in job.schedule.handovers { @held[handover.held] = slots[handover.next][k] }
  }
}
