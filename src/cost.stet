// Protects the host from a fast loop that would take far longer than its fuel suggests. A fast loop
// computes every branch of every pass, but uses fuel only for those that are taken, and fuel is the
// host's one limit on a routine's time. So each `pays_for_` test here weighs one kind of work
// against the least fuel that the loop can use, and a loop isn't cleared if it fails one.
//
// Loosening any of this can break rule 7 of NOTES.md. What's only a guess at the quicker of two
// safe ways is in tuning.stet.
import ./batch { Job }
import ./lanes { block_size }
import ./reach { Grid }
import ./report { Reason }
import ./schedule { Schedule, Step, Steps }
import ./span { Passes }
import ./translation { Body }

// Work is counted in steps. A unit of fuel pays for one step that goes a pass at a time, or for one
// value that the check works out. A step for a whole batch costs less, so it pays for this many.
const batched_steps_per_fuel = 32

// A sum adds about this many terms in the time of another step.
const terms_per_step = 4

// A product, a quotient or a root of floats counts as this many steps, since it's slow if one is
// tiny.
const float_steps = 4

// Any loop of rows may work out this many values, to find how long its rows are.
const free_values = 16

// Fetching a cache line counts as this many steps. A large batch fetches many at once, a batch of
// less than a block only a few, and a chain one.
const line_steps_in_large_batch = 32
const line_steps_in_small_batch = 64
const line_steps_in_chain = 128

pub type Cost {
  // The graph's size, which is the work of clearing it.
  values: Size,
  // The steps of a pass, and the least fuel that it can use.
  pass_work: Int,
  pub readonly least_fuel: Size,
  // The same for a row, apart from its passes.
  row_work: Int,
  least_row_fuel: Int,
  pub readonly has_if: Bool,
}

// Fails if no number of passes would pay for their work.
pub fn Cost.new(body: Body, schedule: Schedule) -> Cost fails Reason {
  cost = Cost {
    values: body.graph.values.size,
    pass_work: work_of(schedule.steps[schedule.first_by_column..]),
    least_fuel: Size.of(body.graph.span(body.fuel).low) else fail :costly_branches,
    row_work: work_of(schedule.by_row()),
    least_row_fuel: if body.rows is some(rows) { body.graph.span(rows.fuel).low } else { 0 },
    has_if: body.has_if,
  }

  if not pays_for(cost.least_fuel, cost.pass_work) { fail :costly_branches }
  if body.rows is none and not cost.pays_for_chain(schedule, schedule.handing_over) {
    fail :costly_chain
  }

  cost
}

fn pays_for(fuel: Int, work: Int) -> Bool { work <= batched_steps_per_fuel * fuel }

pub fn work_of(steps: [Step]) -> Int {
  steps.sum(step => match step.action {
    :sum(sum) => sum.terms.size.ceil_div(terms_per_step)
    :compute(:fmul | :fdiv | :fsqrt, ..) => float_steps
    else => 1
  })
}

// The least fuel that a grid's passes can use.
pub fn Cost.budget(self, grid: Grid) -> Int { grid.rows * grid.columns * @least_fuel }

// A row's count has to be found, from this many values, before it's known what its passes use.
pub fn Cost.pays_for_counting(self, rows: Passes, values: Size) -> Bool {
  values <= free_values + rows * @least_row_fuel
}

// The check works out every value, and a loop of few passes still does its steps for a whole block.
pub fn Cost.pays_for_clearing(self, grid: Grid) -> Bool {
  // The rows that can be cleared may have to be found by halving, and each try may measure them
  // all.
  tries = u32(grid.rows).bit_width()
  tries * @values <= @budget(grid)
    and pays_for(@least_row_fuel + grid.columns * @least_fuel, tries * @row_work)
    and @pays_for_block(grid.rows * grid.columns)
}

// A step takes as long for a few passes as for a block of them.
fn Cost.pays_for_block(self, passes: Int) -> Bool {
  pays_for(passes * @least_fuel, block_size * @pass_work)
}

// A sweep's batches have only one pass from each row.
pub fn Cost.pays_for_sweep(self, grid: Grid) -> Bool { @pays_for_block(grid.rows) }

// A chain goes a pass at a time, as checked code does, so it can't afford branches that aren't
// taken.
pub fn Cost.pays_for_chain(self, schedule: Schedule, chain: Steps?) -> Bool {
  Steps { first, end } = chain else return true
  not @has_if or work_of(schedule.steps[first..end]) <= @least_fuel
}

// Whether the fuel pays for the accesses wherever they go, so that their cache lines needn't be
// counted. With no `if`, checked code would make the same accesses. The steps in `chain` go a pass
// at a time.
pub fn Cost.pays_for_any_lines(self, job: Job, chain: Steps?) -> Bool {
  most_steps = line_steps(job.grid.rows * job.grid.columns, is_chained: chain is not none)
  not @has_if or pays_for(@least_fuel, @pass_work + most_steps * job.schedule.accesses.size)
}

// The same, given how many cache lines each access fetches.
pub fn Cost.pays_for_lines(self, job: Job, chain: Steps?, line_counts: [Int]) -> Bool {
  (accesses, passes) = (job.schedule.accesses[..], job.grid.rows * job.grid.columns)
  var work = i128(passes) * @pass_work
  for number, lines in line_counts {
    step = accesses[number].step else continue
    is_chained = chain is some(Steps { first, end }) and first <= step < end

    // It has already been counted as one step on each pass.
    work += max(i128(lines) * line_steps(passes, is_chained) - passes, 0)
  }

  work <= batched_steps_per_fuel * @budget(job.grid)
}

// Fetching a cache line counts as this many steps. A large batch fetches many at once, and a chain
// one.
fn line_steps(passes: Int, is_chained: Bool) -> Int {
  if is_chained { return line_steps_in_chain }
  if passes < block_size { line_steps_in_small_batch } else { line_steps_in_large_batch }
}
