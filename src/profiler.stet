// Watches a run, and makes its report. It can change nothing that the run uses.
import ./batch { Job }
import ./bytecode { Program }
import ./clearance { Forecast }
import ./fast_loops { Plans }
import ./machine { Attempt, Watcher }
import ./plan { Plan }
import ./reach { Grid }
import ./report { Flaw, LoopReport, Reason, Report, first_flaw }
import ./ties { find_tie }
import ./translation { Surveyor, min_passes }

pub type Profiler {
  program: read Program,
  plans: read Plans,
  // How many times each instruction has been executed by checked code.
  executed: List<Size>,
  loops: List<LoopReport>,
  surveyor: Surveyor,
  // What was found in each loop that has been surveyed.
  flaws: Map<Size, Flaw?> = Map(),
  forecast: Forecast = Forecast(),
}

pub fn Profiler.new(program: Program, plans: Plans) -> Profiler {
  from program, plans

  Profiler {
    program,
    plans,
    executed: List.filled(program.code.size, Size(0)),
    loops: program.loops.map(counted => LoopReport { instruction: counted.instruction() }),
    surveyor: Surveyor(program),
  }
}

pub Profiler is Watcher {
  fn note_instruction(edit self, at: Size) { @executed[at] += 1 }

  fn note_loop(edit self, attempt: Attempt) {
    Attempt { number, passes, done, .. } = attempt
    if done.is_stepwise {
      @loops[number].stepwise += done.fuel
      if @loops[number].tie is none { @loops[number].tie = @tie(attempt) }
    } else {
      @loops[number].fast += done.fuel
    }

    if done.passes < passes {
      reason = @reason(attempt)
      @loops[number].count(reason)
    }
  }
}

fn simple_plan(plans: Plans, attempt: Attempt) -> read Plan {
  from plans

  plans.by_loop[attempt.number].as_simple else panic("the loop has a simple plan")
}

fn row_of(attempt: Attempt) -> Grid { Grid { rows: 1, columns: attempt.passes } }

fn Profiler.tie(self, attempt: Attempt) -> Size {
  plan = simple_plan(@plans, attempt)
  grid = row_of(attempt)

  // A Job needs reaches that are known to be for its grid, so this finds them again.
  var forecast = copy attempt.forecast
  if not forecast.locate(plan, grid, attempt.spaces) { panic("the loop was cleared") }
  job = Job(plan.schedule, forecast.planes, forecast.reaches, grid)
  find_tie(@program, @program.loops[attempt.number], plan, job)
}

// Says why a loop wasn't wholly cleared.
fn Profiler.reason(edit self, attempt: Attempt) -> Reason {
  Attempt { number, passes, done, .. } = attempt
  if @flaw(number) is some(flaw) { return :not_simple(flaw) }
  if done.passes > 0 {
    return :rows_left(
      @plans.by_loop[number].as_rows?.rows?.inner else panic("only rows are left over")
    )
  }

  if passes < min_passes { return :too_few_passes(passes) }
  if @plans.obstacles[number] is some(obstacle) { return obstacle }
  refusal = done.refusal else return :fast_loops_off
  match refusal {
    :fuel_may_not_last => :fuel_may_not_last
    :too_little_work => :too_little_work
    :costly_chain => :costly_chain
    :costly_accesses => :costly_accesses
    :may_fault => @blame(attempt)
    :too_few_passes => panic("it has enough passes")
  }
}

// Says how a pass may fault.
fn Profiler.blame(edit self, attempt: Attempt) -> Reason {
  plan = simple_plan(@plans, attempt)
  grid = row_of(attempt)
  if @forecast.blame_condition(plan, grid, attempt.registers, attempt.spaces) is some(reason) {
    return reason
  }

  // Finding the access can take a while, and only the first time's details are kept.
  earlier = @loops[attempt.number].findings.first_where(found => found.reason is :may_be_outside(_))
  earlier?.reason else :may_be_outside(@forecast.blame_access(@program, plan, grid, attempt.spaces))
}

// Returns none if the loop is simple.
fn Profiler.flaw(edit self, number: Size) -> Flaw? {
  obstacle = try @plans.obstacles[number]
  @flaws.get_or_insert_by(number, () => {
    // A survey that runs out of allowance may not get as far as loading did.
    first_flaw(@surveyor.find_flaw(number), if obstacle is :not_simple(met) { met } else { none })
  })
}

pub fn Profiler.report(self) -> Report {
  var loops = copy @loops, outside: Size = 0, open_loops = List<Size>()
  for at, instruction in @program.code {
    if open_loops.last() is some(number) {
      loops[number].checked += @executed[at]
    } else {
      outside += @executed[at]
    }

    // A `for` belongs to what's around it, and its `end` is its own.
    if instruction is :begin_for(number) { open_loops.push(number) }
    if instruction is :end_for(_) { _ = open_loops.pop() }
  }

  loops.retain(entry => entry.fuel() > 0 or not entry.findings.is_empty())
  loops.sort_by(entry => (-(entry.checked + entry.stepwise), entry.instruction))
  Report { fuel_used: outside + loops.sum(entry => entry.fuel()), outside, loops }
}
