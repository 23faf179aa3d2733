// Proofs that each step of the check is right for every pass.
part of clearance

import ./graph { Value }
import ./plan { is_rising }

spec fn is_plane_of(plane: Plane, value: Value, id: Size, trace: Trace) -> Bool {
  plane.has_shape(value.shape) and trace.of(id) == plane.at(trace.row, trace.column)
}

// The first node that's left, once `done` of a rising list have been dealt with.
spec fn first_left(ids: [Id], done: Int, plan: Plan) -> Int { ids.get(done) else plan.values.size }

proof fn plane_is_right(
  forecast: Forecast,
  plan: Plan,
  id: Id,
  registers: Registers,
  spaces: Spaces,
  trace: Trace,
  plane: Plane,
) {
  require id < plan.values.size, plan.values[id].shape is not :varying
  require trace.is_run(plan.values, registers, spaces), forecast.foresees(plan, id, trace)
  require forecast.plane(plan.values[id].node, registers, spaces) == plane
  claim is_plane_of(plane, plan.values[id], id, trace)

  node = plan.values[id].node
  prove has_its_shape(plan.values, id)
  prove trace.gives(node, trace.of(id)) and trace.reads(node, trace.of(id), registers, spaces)
  if node is :compute(operation, left, right) {
    prove is_plane_of(forecast.planes[left], plan.values[left], left, trace)
    prove is_plane_of(forecast.planes[right], plan.values[right], right, trace)
    plane_is_exact(
      operation,
      forecast.planes[left],
      plan.values[left].shape,
      forecast.planes[right],
      plan.values[right].shape,
      trace.row,
      trace.column,
    )
  }
}

proof fn operands_come_first(plan: Plan, at: Size) {
  require at < plan.bounded.size

  spec id = plan.bounded[at]
  claim every operand in spans_needed(plan.values, id, true) { plan.bounded[..at].has(operand) }
}

spec fn Forecast.rules_out(self, condition: Node) -> Bool {
  match condition {
    :compute(_, _, divisor) | :running(_, _, divisor) =>
      @spans.get(divisor) is some(span) and not span.has(0)
    :at_most(id, limit) => @spans.get(id) is some(span) and span.high <= limit
    else => false
  }
}

proof fn conditions_suffice(forecast: Forecast, plan: Plan, trace: Trace) {
  require trace.fits(plan.values), every id in plan.bounded { forecast.has(id, trace) }
  require every condition in plan.conditions { forecast.rules_out(condition) }
  claim every id in 0..plan.values.size { not trace.breaks(plan.values[id].node) }
}

proof fn access_is_located(
  forecast: Forecast,
  plan: Plan,
  access: Access,
  frame: Frame,
  grid: Grid,
  spaces: Spaces,
  trace: Trace,
  reach: Reach,
) {
  require plan.schedule.accesses.has(access), spaces.window(access.place.space) == frame
  require forecast.covers(plan, grid, trace),
    forecast.bounds(plan, trace),
    forecast.is_measured_right(trace)
  require forecast.reach(access, frame, grid) == reach
  claim leads_to(reach, access, spaces, trace)

  Access { node, place, route, .. } = access
  prove access.is_of(plan.values)
  prove forecast.has(place.column, trace) and forecast.has(place.row, trace)
  across = forecast.track(place.column, route.lists_columns())
  down = forecast.track(place.row, route.lists_rows())
  (x, y) = (trace.of(place.column), trace.of(place.row))
  reach_is_exact(frame, place, across, down, grid, trace.row, trace.column, x, y)
}
