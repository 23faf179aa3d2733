// Decides, as a simple loop is entered, whether it can run without checks, and runs it if so.
import ./batch { Lanes }
import ./bytecode { Program, Registers }
import ./clearance { Forecast }
import ./plan { Outcome, Plan, plan_loop }
import ./serial
import ./spaces { Spaces }
import ./span { Passes }

// A plan for each of a program's loops that's simple, and the most slots that any of them has.
pub data Plans { by_loop: List<Plan?>, slots: Size }

pub fn Plans.new(program: Program) -> Plans {
  by_loop = program.loops.map(counted => plan_loop(program.code, counted))
  Plans { slots: by_loop.map(planned => planned?.all.size else 0).max() else 0, by_loop }
}

// How many times each version of a `for` was chosen. One that makes no pass isn't counted.
pub data LoopCounts { checked: Size = 0, serial: Size = 0, batched: Size = 0 }

// The scratch space of one run.
pub type FastLoops {
  forecast: Forecast,
  values: List<i32>,
  lanes: List<Lanes> = [],
  pub counts: LoopCounts = LoopCounts {},
}

pub fn FastLoops.new(plans: Plans) -> FastLoops {
  FastLoops { forecast: Forecast(plans.slots), values: List.filled(plans.slots, i32(0)) }
}

// Runs all of a loop's passes, leaving every register but its counter as checked passes would.
// Returns false, and changes nothing that the routine can see, if the loop can't be cleared.
pub fn FastLoops.try_run(
  edit self,
  plan: Plan,
  passes: Passes,
  edit registers: Registers,
  edit spaces: Spaces,
  edit canvas: [u8],
) -> Bool {
  if not @forecast.clear(plan, passes, registers, spaces) { return false }
  if batch.can_run(plan, @forecast) {
    @lanes.grow_to(plan.all.size, [0; batch.batch_size])
    batch.run(
      plan,
      @forecast,
      passes,
      edit @lanes,
      edit @values,
      edit registers,
      edit spaces,
      edit canvas,
    )
    @counts.batched += 1
  } else {
    serial.run(plan, @forecast, passes, edit @values, edit registers, edit spaces, edit canvas)
    @counts.serial += 1
  }

  for Outcome { register, slot } in plan.outcomes {
    is_varying = plan.all[slot].shape is :varying
    registers[register] = if is_varying {
      @values[slot]
    } else {
      @forecast.lines[slot].at(passes - 1)
    }
  }

  true
}
