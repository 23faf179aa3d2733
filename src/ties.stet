// Finds an instruction that may tie one pass of a stepwise loop to another, for a report.
import ./batch { Job }
import ./bytecode { Loop, Program }
import ./chain { colliding_accesses }
import ./plan { Plan }
import ./schedule { Access }
import ./usage { last_write }

// The job is a single row that has a chain.
pub fn find_tie(program: Program, counted: Loop, plan: Plan, job: Job) -> Size {
  if plan.schedule.handovers.first() is some(handover) {
    register = plan.schedule.outcomes[handover.held].register
    return last_write(program, counted, register) else panic("a carried register is written")
  }

  // If none collide, there were too many pairs to compare, and every store was taken to.
  lowest_of(program, plan, colliding_accesses(job))
    else lowest_of(program, plan, plan.schedule.accesses.filter(access => access.kind is not :load))
    else panic("a chain has a register or a store")
}

// Where several instructions were joined into one access, only some of them may be to blame. So
// this prefers one that's a whole access.
fn lowest_of(program: Program, plan: Plan, accesses: [Access]) -> Size? {
  sizes = Map.of(accesses, access => (access.node, Int(access.place.size)))
  plan.access_origins
    .filter_map(origin => {
      is_part = program.address(origin.instruction).unit.size < (try sizes.get(origin.node))
      (is_part, Size(origin.instruction))
    })
    .min()?.1
}
