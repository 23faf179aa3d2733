// Watches a run, and makes its report. It can change nothing that the run uses.
import ./bytecode { Program }
import ./machine { Attempt, Watcher }
import ./report { LoopReport, Report }

pub type Profiler {
  program: read Program,
  // How many times each instruction has been executed by checked code.
  executed: List<Size>,
  loops: List<LoopReport>,
}

pub fn Profiler.new(program: Program) -> Profiler {
  from program

  Profiler {
    program,
    executed: List.filled(program.code.size, Size(0)),
    loops: program.loops.map(counted => LoopReport { instruction: counted.body - 1 }),
  }
}

pub Profiler is Watcher {
  fn note_instruction(edit self, at: Size) { @executed[at] += 1 }

  fn note_loop(edit self, attempt: Attempt) {
    edit entry = @loops[attempt.number]
    if attempt.done.is_stepwise {
      entry.stepwise += attempt.done.fuel
    } else {
      entry.fast += attempt.done.fuel
    }
  }
}

pub fn Profiler.report(self) -> Report {
  var loops = copy @loops, outside: Size = 0, open_loops = List<Size>()
  for at, instruction in @program.code {
    if open_loops.last() is some(number) {
      loops[number].checked += @executed[at]
    } else {
      outside += @executed[at]
    }

    // A `for` belongs to what's around it, and its `end` is its own.
    if instruction is :begin_for(number) { open_loops.push(number) }
    if instruction is :end_for(_) { _ = open_loops.pop() }
  }

  loops.retain(entry => entry.fuel() > 0)
  loops.sort_by(entry => (-(entry.checked + entry.stepwise), entry.instruction))
  Report { fuel_used: outside + loops.sum(entry => entry.fuel()), outside, loops }
}
