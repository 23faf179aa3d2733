// Decides, as a loop is entered, how much of it can run without checks, and runs that.
import ./batch { Job, Scratch }
import ./bytecode { Program, Registers }
import ./clearance { Forecast, is_in }
import ./lanes { batch_size }
import ./locality { count_lines }
import ./meaning { Trace }
import ./method { Method }
import ./plan { LoopPlans, Plan, RowPlan, plan_as_rows, plan_as_simple }
import ./reach { Grid }
import ./report { Reason }
import ./schedule { Schedule }
import ./spaces { Spaces }
import ./span { Passes }
import ./threads
import ./translation { Allowance, min_passes }
import ./tuning { is_sweep_quicker }
import ./usage { Usage }
import ./window { spares }

pub data Plans {
  by_loop: List<LoopPlans>,
  // For each loop, what kept it from being planned as a simple one, if anything did.
  obstacles: List<Reason?>,
  // Tests lower this, to get small pictures shared among threads.
  part_work: Size = threads.min_part_work,
}

pub fn Plans.new(program: Program) -> Plans {
  claim result.by_loop.size == program.loops.size

  usage = Usage(program)
  var allowance = Allowance(program)
  var plans = Plans {
    by_loop: program.loops.map(_ => LoopPlans {}),
    obstacles: program.loops.map(_ => none),
  }

  for number in 0..program.loops.size {
    if plan_as_rows(program, usage, number, plans.by_loop, edit allowance) is some(plan) {
      plans.by_loop[number].as_rows = Box.of(plan)
    } else {
      plans.add_simple(program, usage, number, edit allowance)
    }
  }

  // A loop of short rows is simple too. These come last, so that they get only spare allowance.
  for number in 0..program.loops.size {
    if plans.by_loop[number].as_rows is not none {
      plans.add_simple(program, usage, number, edit allowance)
    }
  }

  plans
}

fn Plans.add_simple(
  edit self,
  program: Program,
  usage: Usage,
  number: Size,
  edit allowance: Allowance,
) {
  plan = plan_as_simple(program, usage, number, edit allowance) catch reason {
    @obstacles[number] = reason
    return
  }

  @by_loop[number].as_simple = Box.of(plan)
}

// How many times each version of a `for` was chosen. `chained` and `batched` loops were cleared,
// and a chained one's passes may depend on each other. A loop of rows counts as `checked`, and the
// loop inside it counts once for each row, even if one check cleared many rows. A loop that makes
// no pass isn't counted, and nor is a short one that ran as part of a cleared loop.
pub data LoopCounts { checked: Size = 0, chained: Size = 0, batched: Size = 0 }

// The passes that have been run, which may be none, and the fuel that they used. `is_stepwise` says
// that some steps went a pass at a time. `refusal` is why the simple plan couldn't be used, if it
// was tried.
pub data Progress {
  passes: Size = 0,
  fuel: Size = 0,
  is_stepwise: Bool = false,
  refusal: Refusal? = none,
}

// Why a simple plan can't be used as its loop begins.
pub type Refusal =
  | too_few_passes
  | fuel_may_not_last
  | too_little_work
  | may_fault
  | costly_chain
  | costly_accesses

// The scratch space of one run.
pub type FastLoops {
  pub readonly forecast: Forecast,
  scratch: Scratch,
  part_work: Size,
  pub counts: LoopCounts = LoopCounts {},
}

pub fn FastLoops.new(plans: Plans) -> FastLoops {
  FastLoops { forecast: Forecast(), scratch: Scratch(), part_work: plans.part_work }
}

// Runs a simple loop if all of it can be cleared, or as many rows of a loop of rows as can be. That
// leaves every live register but the counter as checked passes would.
pub fn FastLoops.enter(
  edit self,
  plans: LoopPlans,
  passes: Passes,
  fuel: Size,
  edit registers: Registers,
  edit spaces: Spaces,
  edit canvas: [u8],
) -> Progress {
  claim spares((old spaces).targets, old canvas, canvas)
  claim result.passes <= passes
  claim spaces.memory.size == old spaces.memory.size

  if plans.as_rows is some(plan)
      and @run_as_rows(plan, passes, fuel, edit registers, edit spaces, edit canvas) is some(done) {
    return done
  }

  var refusal: Refusal? = none
  if plans.as_simple is some(plan) {
    {
      return @run_as_simple(plan, passes, fuel, edit registers, edit spaces, edit canvas)
    } catch why {
      refusal = why
    }
  }

  @counts.checked += 1
  Progress { refusal }
}

// Runs as many rows as can be cleared together, or else returns none, having run nothing.
//
// Inlining this and `run_as_simple` keeps `enter` too large to be inlined into both versions of
// `execute`, where it slowed some checked code by 40%.
inline fn FastLoops.run_as_rows(
  edit self,
  plan: Plan,
  passes: Passes,
  fuel: Size,
  edit registers: Registers,
  edit spaces: Spaces,
  edit canvas: [u8],
) -> Progress? {
  claim spares((old spaces).targets, old canvas, canvas)
  claim if result is some(done) { done.passes <= passes }
  claim if result is none { canvas == old canvas and registers == old registers }
  claim spaces.memory.size == old spaces.memory.size

  rows = plan.rows else panic("the plan is for rows")
  grid = try @clear_rows(plan, rows, passes, fuel, registers, spaces)
  job = Job(plan.schedule, @forecast.planes, @forecast.reaches, grid)
  method = try Method.for_rows(plan, job)
  if method is :sweep(colliding) {
    if not plan.cost.pays_for_sweep(grid) { return none }
    if not is_sweep_quicker(job, colliding, plan.cost, rows.alone) { return none }
  }

  if not @pays_for_accesses(plan, job, method) { return none }
  spent = method.share_rows(plan, job, @part_work, edit @scratch, edit spaces, edit canvas)
  @counts.checked += 1
  @counts.add(plan.schedule, method, grid.rows)
  Progress { passes: grid.rows, fuel: finish(job, @scratch, edit registers) + spent }
}

// Runs all of a loop's passes, or else fails, having run nothing.
inline fn FastLoops.run_as_simple(
  edit self,
  plan: Plan,
  passes: Passes,
  fuel: Size,
  edit registers: Registers,
  edit spaces: Spaces,
  edit canvas: [u8],
) -> Progress fails Refusal {
  claim spares((old spaces).targets, old canvas, canvas)
  claim if succeeds { result.passes <= passes }
  claim if fails { canvas == old canvas and registers == old registers }
  claim spaces.memory.size == old spaces.memory.size

  grid = @clear_row(plan, passes, fuel, registers, spaces)
  job = Job(plan.schedule, @forecast.planes, @forecast.reaches, grid)
  method = Method.for_simple(plan, job)
  if not plan.cost.pays_for_chain(plan.schedule, method.stepwise()) { fail :costly_chain }
  if not @pays_for_accesses(plan, job, method) { fail :costly_accesses }

  method.run(plan, job, none, edit @scratch, edit spaces, edit canvas)
  @counts.add(plan.schedule, method, 1)
  used = finish(job, @scratch, edit registers) + @scratch.fuel_spent
  Progress { passes, fuel: used, is_stepwise: method is :chain(_) }
}

// Counting cache lines takes a while, so it's only done where their number matters.
inline fn FastLoops.pays_for_accesses(self, plan: Plan, job: Job, method: Method) -> Bool {
  if plan.cost.pays_for_any_lines(job, method.stepwise()) { return true }
  line_counts = count_lines(plan, job, @forecast.spans, is_sweep: method is :sweep(_))
  plan.cost.pays_for_lines(job, method.stepwise(), line_counts)
}

// Sets the live registers as the job's last pass left them, and returns the fuel that it used,
// apart from what its steps spent.
fn finish(job: Job, scratch: Scratch, edit registers: Registers) -> Size {
  (schedule, grid) = (job.schedule, job.grid)
  for outcome in schedule.outcomes {
    registers[outcome.register] = match outcome.slot {
      some(slot) => scratch.slots[slot][(grid.columns - 1) % batch_size]
      none => job.planes[outcome.node].at(grid.rows - 1, grid.columns - 1)
    }
  }

  grid.rows * (schedule.fuel_per_row + grid.columns * schedule.fuel_per_pass)
}

fn LoopCounts.add(edit self, schedule: Schedule, method: Method, loops: Size) {
  if method is :sweep(_) | :chain(_) or schedule.accesses.any(access => access.kind is :tally) {
    @chained += loops
  } else {
    @batched += loops
  }
}

// Whether no pass of the grid can fault, if the loop is entered with these registers and windows.
// Where a column or a row was measured, that takes the measure to be right.
spec fn FastLoops.is_cleared(
  self,
  plan: Plan,
  grid: Grid,
  registers: Registers,
  spaces: Spaces,
) -> Bool {
  every trace: Trace {
    if trace.is_run(plan.values, registers, spaces)
        and is_in(trace, grid)
        and @forecast.is_measured_right(trace) {
      @forecast.clears(plan, spaces, trace)
    }
  }
}

fn FastLoops.clear_row(
  edit self,
  plan: Plan,
  passes: Passes,
  fuel: Size,
  registers: Registers,
  spaces: Spaces,
) -> Grid fails Refusal {
  claim if succeeds { @forecast.is_located(result, spaces) }
  claim if succeeds { @is_cleared(plan, result, registers, spaces) }
  claim if succeeds {
    result == Grid { rows: 1, columns: passes } and passes * plan.fuel.high <= fuel
  }

  if passes < min_passes { fail :too_few_passes }
  if passes * plan.fuel.high > fuel { fail :fuel_may_not_last }
  grid = Grid { rows: 1, columns: passes }
  if not plan.cost.pays_for_clearing(grid) { fail :too_little_work }
  if not @forecast.foresee(plan, plan.value_count, registers, spaces) { fail :may_fault }
  if not @clear(plan, grid, spaces) { fail :may_fault }
  grid
}

// Clears as many of the first rows as it can, if that's at least two. A routine that faults near
// its end is then only checked from there.
fn FastLoops.clear_rows(
  edit self,
  plan: Plan,
  rows: RowPlan,
  passes: Passes,
  fuel: Size,
  registers: Registers,
  spaces: Spaces,
) -> Grid? {
  claim if result is some(grid) { @forecast.is_located(grid, spaces) }
  claim if result is some(grid) { @is_cleared(plan, grid, registers, spaces) }
  claim if result is some(grid) {
    grid.rows <= passes and grid.rows * (rows.most_fuel + grid.columns * plan.fuel.high) <= fuel
  }

  if passes < 2 or not plan.cost.pays_for_counting(passes, rows.counted_by) { return none }
  if not @forecast.foresee(plan, rows.counted_by, registers, spaces) { return none }
  columns = Int(@forecast.planes[rows.limit].first) - @forecast.planes[rows.start].first
  if columns < min_passes { return none }
  wanted = passes - Int(rows.leaves_last)
  var high = min(wanted, fuel / (rows.most_fuel + columns * plan.fuel.high))
  if high < 2 or not plan.cost.pays_for_clearing(Grid { rows: high, columns }) { return none }
  if not @forecast.foresee(plan, plan.value_count, registers, spaces) { return none }
  if @clear(plan, Grid { rows: high, columns }, spaces) { return Grid { rows: high, columns } }

  spec (planes, most_rows) = (@forecast.planes, high)
  var low = 2
  if not @clear(plan, Grid { rows: low, columns }, spaces) { return none }
  while high - low > 1 {
    invariant @forecast.planes == planes and 2 <= low <= high <= most_rows

    middle = (low + high) / 2
    if @clear(plan, Grid { rows: middle, columns }, spaces) { low = middle } else { high = middle }
  }

  // The forecast has to be of the rows that will run.
  grid = Grid { rows: low, columns }
  if @clear(plan, grid, spaces) { grid } else { none }
}

// Returns true only if no pass can fault. The planes have to have been foreseen.
fn FastLoops.clear(edit self, plan: Plan, grid: Grid, spaces: Spaces) -> Bool {
  claim if result { @forecast.is_located(grid, spaces) }
  claim @forecast.planes == old @forecast.planes
  claim every trace: Trace {
    if result and (old @forecast).covers(plan, grid, trace) and @forecast.is_measured_right(trace) {
      @forecast.clears(plan, spaces, trace)
    }
  }

  if not @forecast.bound(plan, grid) { return false }
  if @forecast.locate(plan, grid, spaces) { return true }
  if plan.schedule.coordinates.is_empty() { return false }

  // Arithmetic on spans can't follow a float or a choice, so compute those coordinates outright. A
  // vast loop that soon faults mustn't be measured to its end, so its first part is tried first.
  var most = 1 << 16
  loop {
    invariant @forecast.planes == old @forecast.planes and every trace: Trace {
      if (old @forecast).covers(plan, grid, trace) { @forecast.bounds(plan, trace) }
    }

    part = Grid { rows: min(grid.rows, most), columns: min(grid.columns, most) }
    job = Job(plan.schedule, @forecast.planes, [], part)
    spans = @scratch.measure(job)
    for number, coordinate in plan.schedule.coordinates {
      @forecast.narrow(coordinate.node, spans[number])
    }

    if not @forecast.locate(plan, grid, spaces) { return false }
    if part == grid { return true }
    most *= 16
  }
}
