// Finds the instruction that made a simple loop fail its check, for a report. The check stops at
// the first thing that's wrong, and this goes through all of it again.
part of clearance

// Works out the spans, and returns why a pass may fault other than by an access, if it may.
pub fn Forecast.blame_condition(
  edit self,
  plan: Plan,
  grid: Grid,
  registers: Registers,
  spaces: Spaces,
) -> Reason? {
  // This goes on past a division by zero, since a lower instruction may be to blame too.
  @planes.grow_to(plan.value_count, Plane { first: 0 })
  for at, id in plan.foreseen {
    @planes[id] = @plane(plan.foreseen_nodes[at], registers, spaces) else Plane { first: 1 }
  }

  if @bound(plan, grid) { return none }
  unmet =
    List.filled_by(plan.conditions.size, at => at).filter(at => not @holds(plan.conditions[at]))
  first = try unmet.min_by(at => plan.condition_origins[at])
  instruction = plan.condition_origins[first]
  if plan.conditions[first] is :at_most(..) {
    :limit_may_wrap(instruction)
  } else {
    :may_divide_by_zero(instruction)
  }
}
