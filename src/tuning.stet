// Guesses whether a few rows are quicker side by side, in a sweep, or one by one. A wrong guess
// only loses some speed, since cost.stet bounds the time either way. A time here is counted in
// steps that go a pass at a time.
import ./batch { Job }
import ./cost { Cost, work_of }
import ./lanes { block_size }
import ./schedule { Schedule, Steps }

// A sweep's steps take as long for two rows as for a block of them.
const swept_step_time = 2
const swept_access_time = 8

// A row that runs alone has to be cleared for itself.
const clearing_time = 64

// How a row would run as a loop on its own. `cleared` holds the time that each pass would spend on
// handing its registers over.
pub type LoneRow = checked | cleared(Int)

// For a row whose own loop has been planned with this schedule.
pub fn LoneRow.planned(schedule: Schedule) -> LoneRow {
  :cleared(chain_time(schedule, schedule.handing_over))
}

// `colliding` has the steps that depend on another pass through bytes.
pub fn is_sweep_quicker(job: Job, colliding: Steps?, cost: Cost, alone: LoneRow) -> Bool {
  (schedule, grid) = (job.schedule, job.grid)
  if grid.rows >= block_size { return true }

  row_time = clearing_time + grid.columns * lone_pass_time(schedule, colliding, cost, alone)
  grid.columns * swept_column_time(schedule) <= grid.rows * row_time
}

fn swept_column_time(schedule: Schedule) -> Int {
  steps = schedule.steps[schedule.first_by_column..]
  accesses = steps.count(step => step.action.transfer() is not none)
  swept_step_time * (work_of(steps) - accesses) + swept_access_time * accesses
}

fn lone_pass_time(schedule: Schedule, colliding: Steps?, cost: Cost, alone: LoneRow) -> Int {
  checked_time = cost.least_fuel
  least_time = match alone {
    :checked => checked_time
    :cleared(handing_time) => handing_time
  }

  // A loop that has an `if` is checked if its chain is too costly.
  time = max(least_time, chain_time(schedule, colliding))
  if cost.has_if { min(time, checked_time) } else { time }
}

// What a pass of a chain takes, including one step to go on to the next.
fn chain_time(schedule: Schedule, chain: Steps?) -> Int {
  if chain is some(Steps { first, end }) { work_of(schedule.steps[first..end]) + 1 } else { 0 }
}
