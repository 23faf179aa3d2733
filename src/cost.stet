// Decides whether a fast loop is worth its work. It computes every branch of every pass, but uses
// fuel only for those that are taken, and fuel is the host's one limit on a routine's time. So the
// work is weighed against the least fuel that the passes can use.
import ./reach { Grid }
import ./report { Reason }
import ./schedule { Schedule, Step, Steps }
import ./translation { Body }

// A step for a whole batch costs no less than this share of doing it a pass at a time.
const max_gain = 32

// A sum adds about this many terms in the time of another step.
const terms_per_step = 4

pub type Cost {
  // The graph's size, which is the work of clearing it.
  values: Size,
  pass_work: Int,
  least_fuel: Size,
  has_if: Bool,
}

// Fails if no number of passes would be worth it.
pub fn Cost.new(body: Body, schedule: Schedule) -> Cost fails Reason {
  cost = Cost {
    values: body.graph.values.size,
    pass_work: work_of(schedule.steps[schedule.first_by_column..]),
    least_fuel: Size.of(body.graph.span(body.fuel).low) else fail :costly_branches,
    has_if: body.has_if,
  }

  if not pays_for(cost.least_fuel, cost.pass_work) { fail :costly_branches }
  if body.rows is none and not cost.is_worth_chaining(schedule, schedule.handing_over) {
    fail :costly_chain
  }

  cost
}

pub fn pays_for(fuel: Int, work: Int) -> Bool { work <= max_gain * fuel }

fn work_of(steps: [Step]) -> Int {
  steps.sum(step => if step.action is :sum(sum) {
    sum.terms.size.ceil_div(terms_per_step)
  } else {
    1
  })
}

// The least fuel that a grid's passes can use.
pub fn Cost.budget(self, grid: Grid) -> Int { grid.rows * grid.columns * @least_fuel }

pub fn Cost.is_worth_clearing(self, grid: Grid) -> Bool {
  // The rows that can be cleared may have to be found by halving.
  tries = u32(grid.rows).bit_width()
  tries * @values <= @budget(grid)
}

// A sweep's batches have only one pass from each row.
pub fn Cost.is_worth_sweeping(self, grid: Grid) -> Bool { @pass_work <= grid.rows * @least_fuel }

// A chain goes a pass at a time, as checked code does, so it can't afford branches that aren't
// taken.
pub fn Cost.is_worth_chaining(self, schedule: Schedule, chain: Steps?) -> Bool {
  Steps { first, end } = chain else return true
  not @has_if or work_of(schedule.steps[first..end]) <= @least_fuel
}
