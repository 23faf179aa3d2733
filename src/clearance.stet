// The one check before a loop. It works out every address that the loop can touch, and clears the
// loop only if no pass can fault.
import ./bytecode { Registers }
import ./graph { Id, Node, node_span }
import ./plan { Plan }
import ./reach { Grid, Reach, Track }
import ./schedule { Access }
import ./spaces { Spaces }
import ./span { Plane, Span, anything, result_plane }
import ./window { Frame }

// What's known of the loop that was last cleared: a plane for each fixed or stepping node, and a
// reach for each access. The lists are reused from loop to loop.
pub type Forecast {
  pub readonly planes: List<Plane>,
  pub readonly reaches: List<Reach>,
  spans: List<Span>,
}

pub fn Forecast.new() -> Forecast { Forecast { planes: [], reaches: [], spans: [] } }

// Finds the planes of the nodes before `end`, or returns false if one divides by zero. `registers`
// are as the first pass would find them.
pub fn Forecast.foresee(
  edit self,
  plan: Plan,
  end: Size,
  registers: Registers,
  spaces: Spaces,
) -> Bool {
  @planes.grow_to(end, Plane { first: 0 })
  for id in plan.foreseen {
    if id >= end { break }
    @planes[id] = @plane(plan.values[id].node, registers, spaces) else return false
  }

  true
}

// Works out the spans, once all the planes have been foreseen. Returns true only if no pass can
// fault other than by an access.
pub fn Forecast.bound(edit self, plan: Plan, grid: Grid) -> Bool {
  @spans.grow_to(plan.values.size, anything)
  for id in plan.bounded {
    value = plan.values[id]
    @spans[id] = if value.shape is :varying {
      node_span(value.node, operand => @spans[operand])
    } else {
      @planes[id].span(grid.rows, grid.columns)
    }
  }

  plan.conditions.all(id => @holds(plan.values[id].node))
}

// Replaces a node's span with one that's been measured.
pub fn Forecast.narrow(edit self, node: Id, span: Span) { @spans[node] = span }

// Returns true only if every access is inside its space, wherever the spans allow it to be.
pub fn Forecast.locate(edit self, plan: Plan, grid: Grid, spaces: Spaces) -> Bool {
  claim if result { @is_located(grid, spaces) }

  @reaches.clear()
  @reaches.reserve(plan.schedule.accesses.size)
  for access in plan.schedule.accesses {
    @reaches.push(@reach(access, spaces.frame(access.place.space), grid) else return false)
  }

  true
}

// Whether each reach was checked for these passes, against the window that it names.
pub spec fn Forecast.is_located(self, grid: Grid, spaces: Spaces) -> Bool {
  every reach in @reaches { reach.grid == grid and reach.is_of(spaces) }
}

// Returns none for a division by zero.
fn Forecast.plane(self, node: Node, registers: Registers, spaces: Spaces) -> Plane? {
  match node {
    :constant(number) => Plane { first: number }
    :input(register) => Plane { first: registers[register] }
    :width(space) => Plane { first: i32(spaces.frame(space).width) }
    :height(space) => Plane { first: i32(spaces.frame(space).height) }
    :column => Plane { first: 0, step: 1 }
    :row => Plane { first: 0, row_step: 1 }
    :compute(operation, _, right) if operation.divides() and @planes[right].first == 0 => none
    :compute(operation, left, right) => result_plane(operation, @planes[left], @planes[right])
    :select(condition, yes, no) => @planes[if @planes[condition].first != 0 { yes } else { no }]
    else => panic("a varying node has no plane")
  }
}

fn Forecast.holds(self, condition: Node) -> Bool {
  match condition {
    :compute(_, _, divisor) | :running(_, _, divisor) => not @spans[divisor].has(0)
    :at_most(id, limit) => @spans[id].high <= limit
    else => panic("a condition is a division or a limit")
  }
}

fn Forecast.reach(self, access: Access, frame: Frame, grid: Grid) -> Reach? {
  place = access.place
  across = @track(place.column, is_listed: access.route is not :strided(_))
  down = @track(place.row, is_listed: access.route is not (:strided(none) | :indexed(_, none)))
  Reach(frame, place, across, down, grid)
}

fn Forecast.track(self, node: Id, is_listed: Bool) -> Track {
  if is_listed { :listed(@spans[node]) } else { :stepping(@planes[node]) }
}
