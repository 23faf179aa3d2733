// The one check before a loop. It works out every address that the loop can touch, and clears the
// loop only if no pass can fault.
import ./bytecode { Registers }
import ./graph { AccessSize, Node, Place, node_span }
import ./plan { Plan, is_regular }
import ./spaces { Spaces }
import ./span { Line, Pass, Passes, Span, anything, result_line }
import ./window { Frame }

// The bytes that an access can touch are from `low` up to `end` in its buffer. A regular access is
// at `origin` on the first pass, and moves by `step` on each of the others. For any other, `origin`
// is where a column and a row of 0 would lead, and `step` is the distance between rows.
pub data Reach {
  low: Int = 0,
  end: Int = 0,
  origin: Int = 0,
  step: Int = 0,
  is_regular: Bool = false,
}

pub inline fn Reach.at(self, pass: Pass) -> Int { @origin + pass * @step }

pub inline fn Reach.at_address(self, column: i32, row: i32) -> Int {
  @origin + row * @step + column
}

// What's known of each slot in the loop that was last cleared. A slot has a line if it's fixed or
// stepping, and a reach if it's a load or a store. The lists are reused from loop to loop.
pub type Forecast {
  pub readonly lines: List<Line>,
  pub readonly reaches: List<Reach>,
  spans: List<Span>,
}

pub fn Forecast.new(slots: Size) -> Forecast {
  Forecast {
    lines: List.filled(slots, Line { first: 0 }),
    reaches: List.filled(slots, Reach {}),
    spans: List.filled(slots, anything),
  }
}

// Returns true only if every access of every pass is inside its space, and no divisor is zero.
// `registers` are as the first pass would find them.
pub fn Forecast.clear(
  edit self,
  plan: Plan,
  passes: Passes,
  registers: Registers,
  spaces: Spaces,
) -> Bool {
  for step in plan.all {
    if @may_divide_by_zero(step.node) { return false }
    if step.node is :at_most(id, limit) and @spans[id].high > limit { return false }
    if step.shape is :varying {
      if step.node is :load(place) | :store(_, place) {
        @reaches[step.slot] = @reach(plan, place, spaces.frame(place.space)) else return false
      }

      @spans[step.slot] = node_span(step.node, id => @spans[id])
    } else {
      line = @line(step.node, registers, spaces)
      @lines[step.slot] = line
      @spans[step.slot] = line.span(passes)
    }
  }

  true
}

fn Forecast.may_divide_by_zero(self, node: Node) -> Bool {
  node is :compute(operation, _, divisor) | :running(_, operation, divisor)
    and operation.divides()
    and @spans[divisor].has(0)
}

fn Forecast.line(self, node: Node, registers: Registers, spaces: Spaces) -> Line {
  match node {
    :input(register) => Line { first: registers[register] }
    :width(space) => Line { first: i32(spaces.frame(space).width) }
    :height(space) => Line { first: i32(spaces.frame(space).height) }
    :constant(number) => Line { first: number }
    :column => Line { first: 0, step: 1 }
    :compute(operation, left, right) => result_line(operation, @lines[left], @lines[right])
    :select(condition, yes, no) => @lines[if @lines[condition].first != 0 { yes } else { no }]
    :carried(_) | :running(..) | :load(_) | :store(..) | :store_if(..) | :at_most(..) =>
      panic("a varying node has no line")
  }
}

fn Forecast.reach(self, plan: Plan, place: Place, frame: Frame) -> Reach? {
  (low, end) =
    try locate_all(frame, @spans[place.column], place.offset, @spans[place.row], place.size)
  origin = frame.start + place.offset
  if not is_regular(plan.all, place) { return Reach { low, end, origin, step: frame.stride } }
  (column, row) = (@lines[place.column], @lines[place.row])
  Reach {
    low,
    end,
    origin: origin + row.first * frame.stride + column.first,
    step: row.step * frame.stride + column.step,
    is_regular: true,
  }
}

// Returns where the bytes begin and end that an access can touch, at any of these columns and rows,
// or none if one of them is outside the frame. A frame is a rectangle, so two corners decide it.
fn locate_all(
  frame: Frame,
  columns: Span,
  offset: i32,
  rows: Span,
  size: AccessSize,
) -> (Int, Int)? {
  claim (result is not none) == every column in columns.low..=columns.high {
    every row in rows.low..=rows.high { frame.locate(column + offset, row, size) is not none }
  }

  claim if result is some((low, end)) {
    every column in columns.low..=columns.high {
      every row in rows.low..=rows.high {
        frame.locate(column + offset, row, size) is some(at) and low <= at <= end - size
      }
    }
  }

  low = try frame.locate(Int(columns.low) + offset, rows.low, size)
  high = try frame.locate(Int(columns.high) + offset, rows.high, size)
  (low, high + size)
}
