// Watches a run, and makes its report. It can change nothing that the run uses.
import ./bytecode { Program }
import ./fast_loops { Plans }
import ./machine { Attempt, Watcher }
import ./report { LoopReport, Reason, Report }
import ./translation { min_passes }

pub type Profiler {
  program: read Program,
  plans: read Plans,
  // How many times each instruction has been executed by checked code.
  executed: List<Size>,
  loops: List<LoopReport>,
}

pub fn Profiler.new(program: Program, plans: Plans) -> Profiler {
  from program, plans

  Profiler {
    program,
    plans,
    executed: List.filled(program.code.size, Size(0)),
    loops: program.loops.map(counted => LoopReport { instruction: counted.instruction() }),
  }
}

pub Profiler is Watcher {
  fn note_instruction(edit self, at: Size) { @executed[at] += 1 }

  fn note_loop(edit self, attempt: Attempt) {
    edit entry = @loops[attempt.number]
    if attempt.done.is_stepwise {
      entry.stepwise += attempt.done.fuel
    } else {
      entry.fast += attempt.done.fuel
    }

    if attempt.done.passes < attempt.passes and @reason(attempt) is some(reason) {
      @loops[attempt.number].count(reason)
    }
  }
}

// Says why a loop wasn't wholly cleared, if that was known before it began.
fn Profiler.reason(self, attempt: Attempt) -> Reason? {
  obstacle = @plans.obstacles[attempt.number]
  if obstacle is some(:not_simple(_)) { return obstacle }
  if attempt.passes < min_passes { return :too_few_passes(attempt.passes) }
  if obstacle is none and @plans.by_loop[attempt.number].is_empty() { return :fast_loops_off }
  obstacle
}

pub fn Profiler.report(self) -> Report {
  var loops = copy @loops, outside: Size = 0, open_loops = List<Size>()
  for at, instruction in @program.code {
    if open_loops.last() is some(number) {
      loops[number].checked += @executed[at]
    } else {
      outside += @executed[at]
    }

    // A `for` belongs to what's around it, and its `end` is its own.
    if instruction is :begin_for(number) { open_loops.push(number) }
    if instruction is :end_for(_) { _ = open_loops.pop() }
  }

  loops.retain(entry => entry.fuel() > 0 or not entry.findings.is_empty())
  loops.sort_by(entry => (-(entry.checked + entry.stepwise), entry.instruction))
  Report { fuel_used: outside + loops.sum(entry => entry.fuel()), outside, loops }
}
