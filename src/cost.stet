// Decides whether a fast loop is worth its work. It computes every branch of every pass, but uses
// fuel only for those that are taken, and fuel is the host's one limit on a routine's time. So the
// work is weighed against the least fuel that the passes can use.
import ./batch { Job }
import ./lanes { block_size }
import ./reach { Grid }
import ./report { Reason }
import ./schedule { Schedule, Step, Steps }
import ./span { Passes }
import ./translation { Body }

// A step for a whole batch costs no less than this share of doing it a pass at a time.
const max_gain = 32

// A sum adds about this many terms in the time of another step.
const terms_per_step = 4

// A product, a quotient or a root of floats counts as this many steps, since it's slow if one is
// tiny.
const float_steps = 4

// Any loop of rows may work out this many values, to find how long its rows are.
const free_values = 16

// These are times, where one is a step that goes a pass at a time. A sweep's steps take as long for
// two rows as for a block of them.
const swept_step_time = 2
const swept_access_time = 8
const clearing_time = 64

pub type Cost {
  // The graph's size, which is the work of clearing it.
  values: Size,
  pass_work: Int,
  least_fuel: Size,
  // The same for a row, apart from its passes.
  row_work: Int,
  least_row_fuel: Int,
  has_if: Bool,
}

// Fails if no number of passes would be worth it.
pub fn Cost.new(body: Body, schedule: Schedule) -> Cost fails Reason {
  cost = Cost {
    values: body.graph.values.size,
    pass_work: work_of(schedule.steps[schedule.first_by_column..]),
    least_fuel: Size.of(body.graph.span(body.fuel).low) else fail :costly_branches,
    row_work: work_of(schedule.by_row()),
    least_row_fuel: if body.rows is some(rows) { body.graph.span(rows.fuel).low } else { 0 },
    has_if: body.has_if,
  }

  if not pays_for(cost.least_fuel, cost.pass_work) { fail :costly_branches }
  if body.rows is none and not cost.is_worth_chaining(schedule, schedule.handing_over) {
    fail :costly_chain
  }

  cost
}

fn pays_for(fuel: Int, work: Int) -> Bool { work <= max_gain * fuel }

fn work_of(steps: [Step]) -> Int {
  steps.sum(step => match step.action {
    :sum(sum) => sum.terms.size.ceil_div(terms_per_step)
    :compute(:fmul | :fdiv | :fsqrt, ..) => float_steps
    else => 1
  })
}

// The least fuel that a grid's passes can use.
pub fn Cost.budget(self, grid: Grid) -> Int { grid.rows * grid.columns * @least_fuel }

// A row's count has to be found, from this many values, before it's known what its passes use.
pub fn Cost.is_worth_counting(self, rows: Passes, values: Size) -> Bool {
  values <= free_values + rows * @least_row_fuel
}

pub fn Cost.is_worth_clearing(self, grid: Grid) -> Bool {
  // The rows that can be cleared may have to be found by halving, and each try may measure them
  // all.
  tries = u32(grid.rows).bit_width()
  tries * @values <= @budget(grid)
    and pays_for(@least_row_fuel + grid.columns * @least_fuel, tries * @row_work)
    and @pays_for_block(grid.rows * grid.columns)
}

// A step takes as long for a few passes as for a block of them.
fn Cost.pays_for_block(self, passes: Int) -> Bool {
  pays_for(passes * @least_fuel, block_size * @pass_work)
}

// Whether rows should run side by side. `handing_work` is as in a RowPlan, and `colliding` has the
// steps that depend on another pass through bytes.
pub fn Cost.is_worth_sweeping(self, job: Job, handing_work: Int?, colliding: Steps?) -> Bool {
  (schedule, grid) = (job.schedule, job.grid)

  // A sweep's batches have only one pass from each row.
  if not @pays_for_block(grid.rows) { return false }
  if grid.rows >= block_size { return true }

  // On its own, a row would have a chain, or would be checked if that's too costly.
  chained = max(handing_work else @least_fuel, chain_work(schedule, colliding))
  pass_time = if @has_if { min(chained, @least_fuel) } else { chained }
  steps = schedule.steps[schedule.first_by_column..]
  accesses = steps.count(step => step.action.transfer() is not none)
  column_time = swept_step_time * (work_of(steps) - accesses) + swept_access_time * accesses
  grid.columns * column_time <= grid.rows * (clearing_time + grid.columns * pass_time)
}

// What a pass of a chain takes, including one step to go on to the next.
pub fn chain_work(schedule: Schedule, chain: Steps?) -> Int {
  if chain is some(Steps { first, end }) { work_of(schedule.steps[first..end]) + 1 } else { 0 }
}

// A chain goes a pass at a time, as checked code does, so it can't afford branches that aren't
// taken.
pub fn Cost.is_worth_chaining(self, schedule: Schedule, chain: Steps?) -> Bool {
  Steps { first, end } = chain else return true
  not @has_if or work_of(schedule.steps[first..end]) <= @least_fuel
}

// Whether the fuel also pays for the cache lines that each access fetches, which `count_lines`
// gives. With no `if`, checked code would make the same accesses. The `stepwise` steps go a pass at
// a time.
pub fn Cost.is_worth_fetching(
  self,
  job: Job,
  stepwise: Steps?,
  count_lines: fn() -> List<Int>,
) -> Bool {
  (accesses, passes) = (job.schedule.accesses[..], job.grid.rows * job.grid.columns)
  most_steps = line_steps(passes, stepwise is not none)
  if not @has_if or pays_for(@least_fuel, @pass_work + most_steps * accesses.size) { return true }

  var work = i128(passes) * @pass_work
  for number, lines in count_lines() {
    step = accesses[number].step else continue
    is_chained = stepwise is some(chain) and chain.first <= step < chain.end

    // It has already been counted as one step on each pass.
    work += max(i128(lines) * line_steps(passes, is_chained) - passes, 0)
  }

  work <= max_gain * @budget(job.grid)
}

// Fetching a cache line counts as this many steps. A large batch fetches many at once, and a chain
// one.
fn line_steps(passes: Int, is_chained: Bool) -> Int {
  if is_chained { 128 } else if passes < block_size { 64 } else { 32 }
}
