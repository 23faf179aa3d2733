// Shares the rows of a large job among threads. Each part gets its own stretch of the canvas and
// its own copy of the memory, so the result is the same on any number of cores.
import parallel
import ./batch { Job, Scratch }
import ./reach { Grid }
import ./spaces { Spaces }
import ./span { Passes, Plane }

// A part has at least this many steps, counting each pass's. That's about 100 microseconds, which
// is a few times what it takes to wake a thread.
pub const min_part_work = 1 << 20

const max_parts = 32

// Parts begin at a multiple of this many rows, which fills a sweep's vectors.
const row_multiple = 64

// How many rows each part should have, or none if the job is too small to share.
pub fn rows_per_part(job: Job, part_work: Size) -> Passes? {
  row_work = job.grid.columns * (job.schedule.steps.size + 1)
  rows = max(part_work / row_work + 1, job.grid.rows / max_parts).round_up(row_multiple)
  if rows < job.grid.rows { rows } else { none }
}

// Calls `run` on each part, and returns the fuel that they spent. Returns none, having done
// nothing, if the job can't be divided.
pub fn share(
  job: Job,
  rows: Passes,
  spaces: Spaces,
  edit canvas: [u8],
  run: pure fn(Job, edit Scratch, edit Spaces, edit [u8]),
) -> Int? {
  claim job.spares(old canvas, canvas)
  claim if result is none { canvas == old canvas }

  (low, row_step, end) = try canvas_rows(job)
  memory = try memory_to_copy(job, rows, spaces)
  count = job.grid.rows.ceil_div(rows)
  bounds =
    List.filled_by(count + 1, part => if part < count { low + part * rows * row_step } else { end })
  spent = parallel.map_parts(edit canvas, bounds, (part, edit stretch) => {
    invariant job.spares(old canvas, canvas)

    top = part * rows
    planes = job.planes.map(plane => Plane { ..plane, first: plane.at(top, 0) })
    grid = Grid { ..job.grid, rows: min(rows, job.grid.rows - top) }
    reaches = job.reaches.map(reach => {
      reach.part(top, grid.rows, skipped: if reach.space is :target(_) { bounds[part] } else { 0 })
    })

    var scratch = Scratch(), own = Spaces { ..Spaces.empty(), memory, sources: spaces.sources }
    run(Job(job.schedule, planes, reaches, grid), edit scratch, edit own, edit stretch)
    scratch.fuel_spent
  })

  spent.sum()
}

// If each row of passes keeps to a stretch of the canvas that follows the last one's, returns where
// the first begins, the distance between them, and where the last ends.
fn canvas_rows(job: Job) -> (Int, Int, Int)? {
  var found: (Int, Int, Int)? = none
  for number, access in job.schedule.accesses {
    if access.step is none or access.place.space is not :target(_) { continue }
    reach = job.reaches[number]
    (low, row_step, end) = found else (reach.low, reach.row_step, reach.end)
    if access.route is not :strided(none) or reach.row_step != row_step { return none }
    found = (min(low, reach.low), row_step, max(end, reach.end))
  }

  (low, row_step, end) = try found
  if end - low <= job.grid.rows * row_step { found } else { none }
}

// Returns none if the job writes the memory, or if a copy would take longer than a part's passes.
fn memory_to_copy(job: Job, rows: Passes, spaces: Spaces) -> [u8]? {
  from spaces

  accesses = job.schedule.accesses.filter(access => access.place.space is :memory)
  if accesses.is_empty() { return spaces.memory[..0] }
  is_small = spaces.memory.size / rows <= job.grid.columns
  if is_small and accesses.all(access => access.kind is :load) { spaces.memory[..] } else { none }
}
