// Shares the rows of a large job among threads. Each part gets its own stretch of the canvas, and
// only reads the memory, so the result is the same on any number of cores.
import parallel
import ./batch { Job, Scratch }
import ./reach { Grid, Reach, Touch }
import ./spaces { Spaces }
import ./span { Passes }
import ./window { Source }

// A part has at least this many steps, counting each pass's. That's about 100 microseconds, which
// is a few times what it takes to wake a thread.
pub const min_part_work = 1 << 20

const max_parts = 32

// Parts begin at a multiple of this many rows, which fills a sweep's vectors.
const row_multiple = 64

// How many rows each part should have, or none if the job is too small to share.
pub fn rows_per_part(job: Job, part_work: Size) -> Passes? {
  row_work = job.grid.columns * (job.schedule.steps.size + 1)
  rows = max(part_work / row_work + 1, job.grid.rows / max_parts).round_up(row_multiple)
  if rows < job.grid.rows { rows } else { none }
}

// Calls `run` on each part, and returns the fuel that they spent. Returns none, having done
// nothing, if the job can't be divided.
pub fn share(
  job: Job,
  rows: Passes,
  spaces: Spaces,
  edit canvas: [u8],
  run: pure fn(Job, edit Scratch, edit Spaces, edit [u8]),
) -> Int? {
  claim job.spares(old canvas, canvas)
  claim if result is none { canvas == old canvas }

  (low, row_step, end) = try canvas_rows(job)
  sources = try sources_to_lend(job, spaces)
  count = job.grid.rows.ceil_div(rows)
  bounds =
    List.filled_by(count + 1, part => if part < count { low + part * rows * row_step } else { end })
  spent = parallel.map_parts(edit canvas, bounds, (part, edit stretch) => {
    // A part's reaches are of the same windows, counted from the start of its stretch.
    invariant job.spares(old canvas, canvas)

    top = part * rows
    planes = job.planes.map(plane => plane.below(top))
    grid = Grid { ..job.grid, rows: min(rows, job.grid.rows - top) }
    reaches = job.reaches.map(reach => {
      match reach.space {
        :target(_) => reach.part(top, grid.rows, skipped: bounds[part])
        :source(_) => reach.part(top, grid.rows, skipped: 0)
        :memory => reach.part(top, grid.rows, skipped: 0).in_source(u8(spaces.sources.size))
      }
    })

    var scratch = Scratch(), own = Spaces { ..Spaces.empty(), sources }
    run(Job(job.schedule, planes, reaches, grid), edit scratch, edit own, edit stretch)
    scratch.fuel_spent
  })

  spent.sum()
}

// If each row of passes keeps to a stretch of the canvas that follows the last one's, returns where
// the first begins, the distance between them, and where the last ends.
fn canvas_rows(job: Job) -> (Int, Int, Int)? {
  claim if result is some((low, row_step, end)) {
    every number in 0..job.schedule.accesses.size {
      if uses_canvas(job, number) {
        every touch: Touch {
          if job.reaches[number].makes(touch) { is_in_stretch(touch, low, row_step, end) }
        }
      }
    }
  }

  var found: (Int, Int, Int)? = none
  for number, access in job.schedule.accesses {
    invariant every done in 0..number {
      if uses_canvas(job, done) {
        found is some((low, row_step, end)) and is_among(job.reaches[done], low, row_step, end)
      }
    }

    reach = job.reaches[number]
    if access.step is none or reach.space is not :target(_) { continue }
    (low, row_step, end) = found else (reach.low, reach.row_step, reach.end)
    if access.route is not :strided(none) or reach.row_step != row_step { return none }
    found = (min(low, reach.low), row_step, max(end, reach.end))
  }

  (low, row_step, end) = try found
  if end - low > job.grid.rows * row_step { return none }
  prove every number in 0..job.schedule.accesses.size {
    if uses_canvas(job, number) {
      every touch: Touch {
        if job.reaches[number].makes(touch) { is_in_stretch(touch, low, row_step, end) }
      }
    }
  } by {
    prove every touch: Touch {
      if job.reaches[number].makes(touch) { is_in_stretch(touch, low, row_step, end) }
    } by {
      row_keeps_to_stretch(job.reaches[number], touch, low, row_step, end)
    }
  }

  found
}

spec fn uses_canvas(job: Job, number: Int) -> Bool {
  job.schedule.accesses.get(number) is some(access)
    and access.step is not none
    and job.reaches.get(number) is some(reach)
    and reach.space is :target(_)
}

spec fn is_in_stretch(touch: Touch, low: Int, row_step: Int, end: Int) -> Bool {
  low + touch.row * row_step <= touch.at < min(low + (touch.row + 1) * row_step, end)
}

spec fn is_among(reach: Reach, low: Int, row_step: Int, end: Int) -> Bool {
  reach.row_step == row_step and low <= reach.low and reach.end <= end
}

// The same pass of the first row is at or after `low`, and that of the last row is before `end`.
proof fn row_keeps_to_stretch(reach: Reach, touch: Touch, low: Int, row_step: Int, end: Int) {
  require reach.makes(touch),
    is_among(reach, low, row_step, end),
    end - low <= reach.grid.rows * row_step
  claim is_in_stretch(touch, low, row_step, end)

  prove reach.is_inside(0, touch.column, touch.down)
  prove reach.is_inside(reach.grid.rows - 1, touch.column, touch.down)
}

// The parts borrow the memory as one more source, after the routine's 255 at most. Returns none if
// the job writes it.
fn sources_to_lend(job: Job, spaces: Spaces) -> List<Source>? {
  from spaces
  claim if result is some(sources) {
    sources.size == spaces.sources.size + 1
      and sources[spaces.sources.size].bytes == spaces.memory
      and every access in job.schedule.accesses {
        access.place.space is not :memory or access.kind is :load
      }
  }

  accesses = job.schedule.accesses.filter(access => access.place.space is :memory)
  if accesses.any(access => access.kind is not :load) { return none }
  spaces.sources + [Source { bytes: spaces.memory, frame: spaces.memory_frame }]
}
