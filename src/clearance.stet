// The one check before a loop. It works out every address that the loop can touch, and clears the
// loop only if no pass can fault.
import ./bytecode { Registers }
import ./graph { AccessSize, Id, Node, node_span }
import ./plan { Plan }
import ./schedule { Access }
import ./spaces { Spaces }
import ./span { Passes, Plane, Span, anything, result_plane }
import ./window { Extent, Frame }

// The passes that are cleared together. A loop on its own is one row.
pub data Grid { rows: Passes, columns: Passes }

// The bytes that an access can touch are from `low` up to `end` in its buffer. It's at `origin` on
// the first pass, and moves by `step` along a row and by `row_step` to the next. That leaves out
// any coordinate that its route has a slot for. Such a column is in `columns`, and such a row moves
// it by `stride`. `has_word` says that the window has four bytes wherever the access begins.
pub data Reach {
  low: Int,
  end: Int,
  origin: Int,
  step: Int,
  row_step: Int,
  stride: Extent,
  columns: Span,
  has_word: Bool,
}

// What's known of the loop that was last cleared: a plane for each fixed or stepping node, and a
// reach for each access. The lists are reused from loop to loop.
pub type Forecast {
  pub readonly planes: List<Plane>,
  pub readonly reaches: List<Reach>,
  spans: List<Span>,
}

pub fn Forecast.new() -> Forecast { Forecast { planes: [], reaches: [], spans: [] } }

// Finds the planes of the nodes before `end`, or returns false if one divides by zero. `registers`
// are as the first pass would find them.
pub fn Forecast.foresee(
  edit self,
  plan: Plan,
  end: Size,
  registers: Registers,
  spaces: Spaces,
) -> Bool {
  @planes.grow_to(end, Plane { first: 0 })
  for id in plan.foreseen {
    if id >= end { break }
    @planes[id] = @plane(plan.values[id].node, registers, spaces) else return false
  }

  true
}

// Works out the spans, once all the planes have been foreseen. Returns true only if no pass can
// fault other than by an access.
pub fn Forecast.bound(edit self, plan: Plan, grid: Grid) -> Bool {
  @spans.grow_to(plan.values.size, anything)
  for id in plan.bounded {
    value = plan.values[id]
    @spans[id] = if value.shape is :varying {
      node_span(value.node, operand => @spans[operand])
    } else {
      @planes[id].span(grid.rows, grid.columns)
    }
  }

  plan.conditions.all(id => @holds(plan.values[id].node))
}

// Replaces a node's span with one that's been measured.
pub fn Forecast.narrow(edit self, node: Id, span: Span) { @spans[node] = span }

// Returns true only if every access is inside its space, wherever the spans allow it to be.
pub fn Forecast.locate(edit self, plan: Plan, spaces: Spaces) -> Bool {
  @reaches.clear()
  @reaches.reserve(plan.schedule.accesses.size)
  for access in plan.schedule.accesses {
    @reaches.push(@reach(access, spaces.frame(access.place.space)) else return false)
  }

  true
}

// Returns none for a division by zero.
fn Forecast.plane(self, node: Node, registers: Registers, spaces: Spaces) -> Plane? {
  match node {
    :constant(number) => Plane { first: number }
    :input(register) => Plane { first: registers[register] }
    :width(space) => Plane { first: i32(spaces.frame(space).width) }
    :height(space) => Plane { first: i32(spaces.frame(space).height) }
    :column => Plane { first: 0, step: 1 }
    :row => Plane { first: 0, row_step: 1 }
    :compute(operation, _, right) if operation.divides() and @planes[right].first == 0 => none
    :compute(operation, left, right) => result_plane(operation, @planes[left], @planes[right])
    :select(condition, yes, no) => @planes[if @planes[condition].first != 0 { yes } else { no }]
    else => panic("a varying node has no plane")
  }
}

fn Forecast.holds(self, condition: Node) -> Bool {
  match condition {
    :compute(_, _, divisor) | :running(_, _, divisor) => not @spans[divisor].has(0)
    :at_most(id, limit) => @spans[id].high <= limit
    else => panic("a condition is a division or a limit")
  }
}

fn Forecast.reach(self, access: Access, frame: Frame) -> Reach? {
  place = access.place
  columns = @spans[place.column]
  (low, end) = try locate_all(frame, columns, place.offset, @spans[place.row], place.size)
  zero = Plane { first: 0 }
  column = if access.route is :strided(_) { @planes[place.column] } else { zero }
  row = if access.route is :strided(none) | :indexed(_, none) { @planes[place.row] } else { zero }
  Reach {
    low,
    end,
    origin: frame.start + place.offset + row.first * frame.stride + column.first,
    step: row.step * frame.stride + column.step,
    row_step: row.row_step * frame.stride + column.row_step,
    stride: frame.stride,
    columns,
    has_word: Int(columns.high) + place.offset + 4 <= frame.width,
  }
}

// Returns where the bytes begin and end that an access can touch, at any of these columns and rows,
// or none if one of them is outside the frame. A frame is a rectangle, so two corners decide it.
fn locate_all(
  frame: Frame,
  columns: Span,
  offset: i32,
  rows: Span,
  size: AccessSize,
) -> (Int, Int)? {
  claim (result is not none) == every column in columns.low..=columns.high {
    every row in rows.low..=rows.high { frame.locate(column + offset, row, size) is not none }
  }

  claim if result is some((low, end)) {
    every column in columns.low..=columns.high {
      every row in rows.low..=rows.high {
        frame.locate(column + offset, row, size) is some(at) and low <= at <= end - size
      }
    }
  }

  low = try frame.locate(Int(columns.low) + offset, rows.low, size)
  high = try frame.locate(Int(columns.high) + offset, rows.high, size)
  (low, high + size)
}
