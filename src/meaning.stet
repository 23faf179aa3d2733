// What a graph means. The claims about rewriting a loop and about clearing one are in these terms.
import ./bytecode { Registers }
import ./graph { Node, Place, Value, result_shape }
import ./operation { Operation }
import ./spaces { Spaces }
import ./span { Pass }

// The value of each node, on the pass that's at this row and column.
pub spec data Trace { values: List<i32>, row: Pass, column: Pass }

pub spec fn Trace.of(self, id: Int) -> i32 { @values.get(id) else 0 }

// Whether a pass could have these values, for some registers, windows and pixels.
pub spec fn Trace.fits(self, values: [Value]) -> Bool {
  every id in 0..values.size { @gives(values[id].node, @of(id)) }
}

// Whether it's a pass of the loop when that's entered with these registers and windows.
pub spec fn Trace.is_run(self, values: [Value], registers: Registers, spaces: Spaces) -> Bool {
  @fits(values)
    and every id in 0..values.size { @reads(values[id].node, @of(id), registers, spaces) }
}

pub spec fn Trace.reads(
  self,
  node: Node,
  value: i32,
  registers: Registers,
  spaces: Spaces,
) -> Bool {
  match node {
    :input(register) => value == registers[register]
    :width(space) => spaces.window(space) is some(frame) and value == frame.width
    :height(space) => spaces.window(space) is some(frame) and value == frame.height
    else => true
  }
}

// Whether the node could have this value, given those of its operands.
pub spec fn Trace.gives(self, node: Node, value: i32) -> Bool {
  match node {
    :constant(number) => value == number
    :column => value == i32.wrap(@column)
    :row => value == i32.wrap(@row)
    :compute(operation, left, right) => yields(operation, @of(left), @of(right), value)
    :running(_, operation, by) => any total: i32 { yields(operation, total, @of(by), value) }
    :select(condition, yes, no) => value == @of(if @of(condition) != 0 { yes } else { no })
    :load(place) => place.size == 4 or 0 <= value < 1 << (8 * place.size)
    else => true
  }
}

// A division by zero has no result, so it could have any.
pub spec fn yields(operation: Operation, left: i32, right: i32, value: i32) -> Bool {
  (operation.divides() and right == 0) or value == operation.apply(left, right)
}

// Whether checked code would fault at this node, or take a path that the graph doesn't have.
pub spec fn Trace.faults(self, node: Node, spaces: Spaces) -> Bool {
  @breaks(node) or (node.place() is some(place) and not @is_inside(place, spaces))
}

pub spec fn Trace.breaks(self, node: Node) -> Bool {
  @divides_by_zero(node) or (node is :at_most(id, limit) and @of(id) > limit)
}

// FORMAT.md's rule for an access.
pub spec fn Trace.is_inside(self, place: Place, spaces: Spaces) -> Bool {
  column = @of(place.column) + place.offset
  spaces.window(place.space) is some(frame)
    and 0 <= column
    and column + place.size <= frame.width
    and 0 <= @of(place.row) < frame.height
}

pub spec fn Trace.divides_by_zero(self, node: Node) -> Bool {
  node is :compute(operation, _, divisor) | :running(_, operation, divisor)
    and operation.divides()
    and @of(divisor) == 0
}

// Whether the node at `id` can stand for this one. It has its value and faults when it would, and
// if it's an access, it does the same to the same bytes.
pub spec fn Trace.is_same(self, node: Node, id: Int, values: [Value]) -> Bool {
  if not 0 <= id < values.size { return false }
  made = values[id].node
  match node {
    :compute(..) if @divides_by_zero(node) => @divides_by_zero(made)
    :compute(..) | :select(..) => @gives(node, @of(id))
    :load(place) => made is :load(new) and @is_same_place(new, place)
    :store(from, place) =>
      made is :store(stored, new) and stored == from and @is_same_place(new, place)
    :store_if(condition, from, place) => {
      made is :store_if(kept, stored, new)
        and (kept, stored) == (condition, from)
        and @is_same_place(new, place)
    }
    else => made == node
  }
}

// Whether two places are inside the same windows, and are the same bytes of them.
pub spec fn Trace.is_same_place(self, a: Place, b: Place) -> Bool {
  (x, y) = (@of(a.column) + a.offset, @of(b.column) + b.offset)
  a.space == b.space
    and a.size == b.size
    and @of(a.row) == @of(b.row)
    and (x == y or not (is_column(x) or is_column(y)))
}

// Whether any window could have this column.
spec fn is_column(column: Int) -> Bool { 0 <= column < 0x7fff_ffff }

// Whether every node that this one refers to comes before `end`.
pub spec fn is_before(node: Node, end: Int) -> Bool {
  match node {
    :running(_, _, id) | :at_most(id, _) => id < end
    :compute(_, left, right) => left < end and right < end
    :select(condition, yes, no) => condition < end and yes < end and no < end
    :load(place) => place.column < end and place.row < end
    :store(id, place) | :tally(id, place) => id < end and place.column < end and place.row < end
    :store_if(condition, id, place) => {
      condition < end and id < end and place.column < end and place.row < end
    }
    else => true
  }
}

// Whether a node that's said to be fixed or stepping is of a kind that makes it so.
pub spec fn has_its_shape(values: [Value], id: Int) -> Bool {
  if not 0 <= id < values.size or not is_before(values[id].node, id) { return false }
  shape = values[id].shape
  shape is :varying or match values[id].node {
    :constant(_) | :input(_) | :width(_) | :height(_) => true
    :column | :row => shape is :stepping
    :compute(operation, left, right) =>
      shape == result_shape(operation, values[left].shape, values[right].shape)
    :select(condition, yes, no) => {
      values[condition].shape is :fixed
        and values[yes].shape is :fixed
        and values[no].shape is :fixed
    }
    else => false
  }
}

// Whether each node's span has its value on every pass.
pub spec fn has_its_spans(values: [Value]) -> Bool {
  every trace: Trace {
    if trace.fits(values) {
      every id in 0..values.size { values[id].span.has(trace.of(id)) }
    }
  }
}
