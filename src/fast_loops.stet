// Decides, as a simple loop is entered, whether it can run without checks, and runs it if so.
import ./batch { Scratch }
import ./bytecode { Program, Registers }
import ./chain { find_chain }
import ./clearance { Forecast }
import ./plan { Plan, plan_loop }
import ./spaces { Spaces }
import ./span { Passes }
import ./translation { Allowance }
import ./usage { Usage }

// With fewer passes than this, working out a loop's span takes longer than checking each access.
const min_passes = 8

// A plan for each of a program's loops that's simple.
pub data Plans { by_loop: List<Plan?> }

pub fn Plans.new(program: Program) -> Plans {
  usage = Usage(program)
  var allowance = Allowance(program), by_loop = List<Plan?>()
  for number, counted in program.loops {
    is_too_short = usage.constant_passes(counted) is some(passes) and passes < min_passes
    by_loop.push(
      if is_too_short { none } else { plan_loop(program, usage, number, edit allowance) }
    )
  }

  Plans { by_loop }
}

// How many times each version of a `for` was chosen. One that makes no pass isn't counted, and
// nor is a short one that ran as part of a cleared loop.
// `chained` and `batched` loops were cleared, and a chained one's passes may depend on each other.
pub data LoopCounts { checked: Size = 0, chained: Size = 0, batched: Size = 0 }

// The scratch space of one run.
pub type FastLoops { forecast: Forecast, scratch: Scratch, pub counts: LoopCounts = LoopCounts {} }

pub fn FastLoops.new() -> FastLoops { FastLoops { forecast: Forecast(), scratch: Scratch() } }

// Runs all of a loop's passes, leaving every live register but its counter as checked passes would.
// Returns the fuel that they used. If the loop can't be cleared, it returns none, and changes
// nothing that the routine can see.
pub fn FastLoops.try_run(
  edit self,
  plan: Plan,
  passes: Passes,
  fuel: Size,
  edit registers: Registers,
  edit spaces: Spaces,
  edit canvas: [u8],
) -> Size? {
  if passes < min_passes or passes * plan.most_fuel_per_pass > fuel { return none }
  if not @forecast.clear(plan, passes, registers, spaces) { return none }
  chain = find_chain(plan.schedule, @forecast.reaches, passes)
  used =
    @scratch.run(plan.schedule, @forecast, chain, passes, edit registers, edit spaces, edit canvas)
  if chain is none { @counts.batched += 1 } else { @counts.chained += 1 }
  used
}
