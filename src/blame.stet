// Finds the instruction that made a simple loop fail its check, for a report. The check stops at
// the first thing that's wrong, and this goes through all of it again.
part of clearance

// Works out the spans, and returns why a pass may fault other than by an access, if it may.
pub fn Forecast.blame_condition(
  edit self,
  plan: Plan,
  grid: Grid,
  registers: Registers,
  spaces: Spaces,
) -> Reason? {
  // This goes on past a division by zero, since a lower instruction may be to blame too.
  @planes.grow_to(plan.value_count, Plane { first: 0 })
  for at, id in plan.foreseen {
    @planes[id] = @plane(plan.foreseen_nodes[at], registers, spaces) else Plane { first: 1 }
  }

  if @bound(plan, grid) { return none }
  unmet =
    List.filled_by(plan.conditions.size, at => at).filter(at => not @holds(plan.conditions[at]))
  first = try unmet.min_by(at => plan.condition_origins[at])
  instruction = plan.condition_origins[first]
  if plan.conditions[first] is :at_most(..) {
    :limit_may_wrap(instruction)
  } else {
    :may_divide_by_zero(instruction)
  }
}

// Returns the lowest access that may be outside, once `blame_condition` has found nothing.
pub fn Forecast.blame_access(
  edit self,
  program: Program,
  plan: Plan,
  grid: Grid,
  spaces: Spaces,
) -> Footprint {
  // The check may have measured only the first passes.
  if not plan.schedule.coordinates.is_empty() {
    var scratch = Scratch()
    spans = scratch.measure(Job(plan.schedule, @planes, [], grid))
    for number, coordinate in plan.schedule.coordinates { @narrow(coordinate.node, spans[number]) }
  }

  places = Map.of(plan.schedule.accesses, access => (access.node, access.place))
  copies = plan.access_origins.map(origin => {
    @footprint(program, origin, places.get(origin.node) else panic("it's an access"), spaces)
  })

  var blamed = copy copies.filter(one => not one.fits()).min_by(one => one.instruction)
    else panic("the check found an access that may be outside")
  for one in copies {
    if one.instruction == blamed.instruction { blamed.join(one) }
  }

  blamed
}

// `place` is the node's, which may have the bytes of other instructions too.
fn Forecast.footprint(
  self,
  program: Program,
  origin: Origin,
  place: Place,
  spaces: Spaces,
) -> Footprint {
  address = program.address(origin.instruction)

  // The graph moves constants between the column's register, which wraps, and the offset.
  moved = Int(place.offset) + origin.offset - address.offset
  frame = spaces.frame(place.space)
  Footprint {
    instruction: origin.instruction,
    space: place.space,
    width: frame.width,
    height: frame.height,
    columns: known_values(@spans[place.column], moved).map(values => Interval {
      first: values.first + address.offset,
      last: values.last + address.offset + address.unit.size - 1,
    }),
    rows: known_values(@spans[place.row], 0),
  }
}

// What a register holds if it's `added` above a span. That isn't known if the sum may wrap.
fn known_values(span: Span, added: Int) -> Interval? {
  (first, last) = (span.low + added, span.high + added)
  if span == anything or first < anything.low or last > anything.high { return none }
  Interval { first, last }
}
