// The one check before a loop. It works out every address that the loop can touch, and clears the
// loop only if no pass can fault.
part blame, clearance_laws

import ./batch { Job, Scratch }
import ./bytecode { Program, Registers }
import ./graph { Id, Node, Place, node_span }
import ./meaning { Trace, has_its_shape }
import ./plan { Plan, is_condition, spans_needed }
import ./reach { Grid, Reach, Track, reach_is_exact }
import ./report { Footprint, Interval, Reason }
import ./schedule { Access }
import ./spaces { Spaces }
import ./span { Plane, Span, anything, plane_is_exact, plane_is_in_span, result_plane }
import ./translation { Origin }
import ./window { Frame }

// What's known of the loop that was last cleared: a plane for each fixed or stepping node, and a
// reach for each access. The lists are reused from loop to loop.
pub type Forecast {
  pub readonly planes: List<Plane>,
  pub readonly reaches: List<Reach>,
  pub readonly spans: List<Span>,
  // The nodes whose spans have been measured, and not worked out.
  measured: ProofOnly<List<Id>> = proof_only([]),
}

pub fn Forecast.new() -> Forecast { Forecast { planes: [], reaches: [], spans: [] } }

// Whether the planes of the nodes before `end` give a pass's values.
pub spec fn Forecast.foresees(self, plan: Plan, end: Int, trace: Trace) -> Bool {
  every id in 0..min(end, plan.values.size) {
    plan.values[id].shape is :varying
      or (id < @planes.size and is_plane_of(@planes[id], plan.values[id], id, trace))
  }
}

// Whether it's one of a grid's passes, and all its planes have been foreseen.
pub spec fn Forecast.covers(self, plan: Plan, grid: Grid, trace: Trace) -> Bool {
  trace.fits(plan.values) and is_in(trace, grid) and @foresees(plan, plan.values.size, trace)
}

// Whether the spans have a pass's values, apart from any that were measured.
pub spec fn Forecast.bounds(self, plan: Plan, trace: Trace) -> Bool {
  every id in plan.bounded { @measured.has(id) or @has(id, trace) }
}

// Whether the measured spans have them too. They come from running steps, which is only tested.
pub spec fn Forecast.is_measured_right(self, trace: Trace) -> Bool {
  every id in @measured { @has(id, trace) }
}

spec fn Forecast.has(self, id: Id, trace: Trace) -> Bool {
  id < @spans.size and @spans[id].has(trace.of(id))
}

// Whether every access of a pass is inside its window, just where its reach says.
pub spec fn Forecast.locates(self, plan: Plan, spaces: Spaces, trace: Trace) -> Bool {
  @reaches.size == plan.schedule.accesses.size and every number, access in plan.schedule.accesses {
    leads_to(@reaches[number], access, spaces, trace)
  }
}

pub spec fn leads_to(reach: Reach, access: Access, spaces: Spaces, trace: Trace) -> Bool {
  Access { place, route, .. } = access
  (x, y) = (trace.of(place.column), trace.of(place.row))
  across = if route.lists_columns() { x - reach.columns.low } else { 0 }
  down = if route.lists_rows() { y - reach.rows.low } else { 0 }
  trace.is_inside(place, spaces)
    and (reach.space, reach.size) == (place.space, place.size)
    and spaces.window(place.space) is some(frame)
    and reach.position(trace.row, trace.column, down) + across
      == frame.start + y * frame.stride + x + place.offset
}

// Whether nothing faults on a pass, and each access is where its reach says.
pub spec fn Forecast.clears(self, plan: Plan, spaces: Spaces, trace: Trace) -> Bool {
  @locates(plan, spaces, trace)
    and every value in plan.values { not trace.faults(value.node, spaces) }
}

pub spec fn is_in(trace: Trace, grid: Grid) -> Bool {
  trace.row < grid.rows and trace.column < grid.columns
}

// Finds the planes of the nodes before `end`, or returns false if one divides by zero. `registers`
// are as the first pass would find them.
pub fn Forecast.foresee(
  edit self,
  plan: Plan,
  end: Size,
  registers: Registers,
  spaces: Spaces,
) -> Bool {
  claim every trace: Trace {
    if result and trace.is_run(plan.values, registers, spaces) { @foresees(plan, end, trace) }
  }

  @planes.grow_to(end, Plane { first: 0 })
  for at, id in plan.foreseen {
    invariant every trace: Trace {
      if trace.is_run(plan.values, registers, spaces) {
        @foresees(plan, first_left(plan.foreseen, at, plan), trace)
      }
    }

    if id >= end { break }
    plane = @plane(plan.foreseen_nodes[at], registers, spaces) else return false
    prove every trace: Trace {
      if trace.is_run(plan.values, registers, spaces) {
        is_plane_of(plane, plan.values[id], id, trace)
      }
    } by {
      plane_is_right(self, plan, id, registers, spaces, trace, plane)
    }

    @planes[id] = plane
  }

  true
}

// Works out the spans, once all the planes have been foreseen. Returns true only if no pass can
// fault other than by an access.
pub fn Forecast.bound(edit self, plan: Plan, grid: Grid) -> Bool {
  claim @planes == old @planes and @measured.is_empty()
  claim every trace: Trace {
    if @covers(plan, grid, trace) {
      @bounds(plan, trace)
        and (not result or every value in plan.values { not trace.breaks(value.node) })
    }
  }

  @spans.grow_to(plan.value_count, anything)
  @measured = proof_only([])
  for at, id in plan.bounded {
    invariant every trace: Trace {
      if @covers(plan, grid, trace) {
        every done in plan.bounded[..at] { @has(done, trace) }
      }
    }

    spec value = plan.values[id]
    proof operands_come_first(plan, at)
    prove every trace: Trace {
      if @covers(plan, grid, trace) and value.shape is not :varying {
        @planes[id].span(grid.rows, grid.columns).has(trace.of(id))
      }
    } by {
      plane_is_in_span(@planes[id], grid.rows, grid.columns, trace.row, trace.column)
    }

    prove every trace: Trace {
      if trace.fits(plan.values) { trace.gives(value.node, trace.of(id)) }
    }

    @spans[id] = if plan.bounded_nodes[at] is some(node) {
      node_span(node, operand => @spans[operand])
    } else {
      @planes[id].span(grid.rows, grid.columns)
    }
  }

  if not plan.conditions.all(condition => @holds(condition)) { return false }
  prove every trace: Trace {
    if @covers(plan, grid, trace) {
      every id in 0..plan.values.size { not trace.breaks(plan.values[id].node) }
    }
  } by {
    conditions_suffice(self, plan, trace)
  }

  true
}

// Replaces a node's span with one that's been measured.
pub fn Forecast.narrow(edit self, node: Id, span: Span) {
  claim @planes == old @planes
  claim every plan: Plan {
    every trace: Trace {
      if (old self).bounds(plan, trace) { @bounds(plan, trace) }
    }
  }

  @spans[node] = span
  @measured = proof_only(@measured + [node])
}

// Returns true only if every access is inside its space, wherever the spans allow it to be.
pub fn Forecast.locate(edit self, plan: Plan, grid: Grid, spaces: Spaces) -> Bool {
  claim if result { @is_located(grid, spaces) }
  claim @planes == old @planes and @spans == old @spans and @measured == old @measured
  claim every trace: Trace {
    if result
        and @covers(plan, grid, trace)
        and @bounds(plan, trace)
        and @is_measured_right(trace) {
      @locates(plan, spaces, trace)
    }
  }

  @reaches.clear()
  @reaches.reserve(plan.schedule.accesses.size)
  for number, access in plan.schedule.accesses {
    invariant @reaches.size == number and @is_located(grid, spaces)
    invariant every trace: Trace {
      if @covers(plan, grid, trace) and @bounds(plan, trace) and @is_measured_right(trace) {
        every done in 0..number {
          leads_to(@reaches[done], plan.schedule.accesses[done], spaces, trace)
        }
      }
    }

    frame = spaces.frame(access.place.space)
    reach = @reach(access, frame, grid) else return false
    prove every trace: Trace {
      if @covers(plan, grid, trace) and @bounds(plan, trace) and @is_measured_right(trace) {
        leads_to(reach, access, spaces, trace)
      }
    } by {
      access_is_located(self, plan, access, frame, grid, spaces, trace, reach)
    }

    @reaches.push(reach)
  }

  true
}

// Whether each reach was checked for these passes, against the window that it names.
pub spec fn Forecast.is_located(self, grid: Grid, spaces: Spaces) -> Bool {
  every reach in @reaches { reach.grid == grid and reach.is_of(spaces) }
}

// Returns none for a division by zero.
fn Forecast.plane(self, node: Node, registers: Registers, spaces: Spaces) -> Plane? {
  match node {
    :constant(number) => Plane { first: number }
    :input(register) => Plane { first: registers[register] }
    :width(space) => Plane { first: i32(spaces.frame(space).width) }
    :height(space) => Plane { first: i32(spaces.frame(space).height) }
    :column => Plane { first: 0, step: 1 }
    :row => Plane { first: 0, row_step: 1 }
    :compute(operation, _, right) if operation.divides() and @planes[right].first == 0 => none
    :compute(operation, left, right) => result_plane(operation, @planes[left], @planes[right])
    :select(condition, yes, no) => @planes[if @planes[condition].first != 0 { yes } else { no }]
    else => panic("a varying node has no plane")
  }
}

fn Forecast.holds(self, condition: Node) -> Bool {
  claim not result or @rules_out(condition)

  match condition {
    :compute(_, _, divisor) | :running(_, _, divisor) => not @spans[divisor].has(0)
    :at_most(id, limit) => @spans[id].high <= limit
    else => panic("a condition is a division or a limit")
  }
}

fn Forecast.reach(self, access: Access, frame: Frame, grid: Grid) -> Reach? {
  place = access.place
  across = @track(place.column, is_listed: access.route.lists_columns())
  down = @track(place.row, is_listed: access.route.lists_rows())
  Reach(frame, place, across, down, grid)
}

fn Forecast.track(self, node: Id, is_listed: Bool) -> Track {
  if is_listed { :listed(@spans[node]) } else { :stepping(@planes[node]) }
}
