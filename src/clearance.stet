// The one check before a loop. It works out every address that the loop can touch, and clears the
// loop only if no pass can fault.
import ./bytecode { Registers }
import ./graph { AccessSize, Id, Node, node_span }
import ./plan { Plan }
import ./schedule { Access }
import ./spaces { Spaces }
import ./span { Line, Pass, Passes, Span, anything, result_line }
import ./window { Frame }

// The bytes that an access can touch are from `low` up to `end` in its buffer. A strided access is
// at `origin` on the first pass, and moves by `step` on each of the others. For any other, `origin`
// is where a column and a row of 0 would lead, and `step` is the distance between rows.
pub data Reach { low: Int, end: Int, origin: Int, step: Int }

pub inline fn Reach.at(self, pass: Pass) -> Int { @origin + pass * @step }

pub inline fn Reach.at_address(self, column: i32, row: i32) -> Int {
  @origin + row * @step + column
}

// What's known of the loop that was last cleared: a line for each fixed or stepping node, and a
// reach for each access. The lists are reused from loop to loop.
pub type Forecast {
  pub readonly lines: List<Line>,
  pub readonly reaches: List<Reach>,
  spans: List<Span>,
}

pub fn Forecast.new() -> Forecast { Forecast { lines: [], reaches: [], spans: [] } }

// Returns true only if every access of every pass is inside its space, and no divisor is zero.
// `registers` are as the first pass would find them.
pub fn Forecast.clear(
  edit self,
  plan: Plan,
  passes: Passes,
  registers: Registers,
  spaces: Spaces,
) -> Bool {
  @lines.grow_to(plan.values.size, Line { first: 0 })
  @spans.grow_to(plan.values.size, anything)
  for id in plan.foreseen {
    @lines[id] = @line(plan.values[id].node, registers, spaces) else return false
  }

  for id in plan.bounded {
    value = plan.values[id]
    @spans[id] = if value.shape is :varying {
      node_span(value.node, operand => @spans[operand])
    } else {
      @lines[id].span(passes)
    }
  }

  if not plan.conditions.all(id => @holds(plan.values[id].node)) { return false }
  @reaches.clear()
  for access in plan.schedule.accesses {
    @reaches.push(@reach(access, spaces.frame(access.place.space)) else return false)
  }

  true
}

// Returns none for a division by zero.
fn Forecast.line(self, node: Node, registers: Registers, spaces: Spaces) -> Line? {
  match node {
    :constant(number) => Line { first: number }
    :input(register) => Line { first: registers[register] }
    :width(space) => Line { first: i32(spaces.frame(space).width) }
    :height(space) => Line { first: i32(spaces.frame(space).height) }
    :column => Line { first: 0, step: 1 }
    :compute(operation, _, right) if operation.divides() and @lines[right].first == 0 => none
    :compute(operation, left, right) => result_line(operation, @lines[left], @lines[right])
    :select(condition, yes, no) => @lines[if @lines[condition].first != 0 { yes } else { no }]
    else => panic("a varying node has no line")
  }
}

fn Forecast.holds(self, condition: Node) -> Bool {
  match condition {
    :compute(_, _, divisor) | :running(_, _, divisor) => not @spans[divisor].has(0)
    :at_most(id, limit) => @spans[id].high <= limit
    else => panic("a condition is a division or a limit")
  }
}

fn Forecast.reach(self, access: Access, frame: Frame) -> Reach? {
  place = access.place
  (low, end) =
    try locate_all(frame, @spans[place.column], place.offset, @spans[place.row], place.size)
  origin = frame.start + place.offset
  if not access.is_strided { return Reach { low, end, origin, step: frame.stride } }
  (column, row) = (@lines[place.column], @lines[place.row])
  Reach {
    low,
    end,
    origin: origin + row.first * frame.stride + column.first,
    step: row.step * frame.stride + column.step,
  }
}

// Returns where the bytes begin and end that an access can touch, at any of these columns and rows,
// or none if one of them is outside the frame. A frame is a rectangle, so two corners decide it.
fn locate_all(
  frame: Frame,
  columns: Span,
  offset: i32,
  rows: Span,
  size: AccessSize,
) -> (Int, Int)? {
  claim (result is not none) == every column in columns.low..=columns.high {
    every row in rows.low..=rows.high { frame.locate(column + offset, row, size) is not none }
  }

  claim if result is some((low, end)) {
    every column in columns.low..=columns.high {
      every row in rows.low..=rows.high {
        frame.locate(column + offset, row, size) is some(at) and low <= at <= end - size
      }
    }
  }

  low = try frame.locate(Int(columns.low) + offset, rows.low, size)
  high = try frame.locate(Int(columns.high) + offset, rows.high, size)
  (low, high + size)
}
