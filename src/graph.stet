// The values in one pass of a loop, as a graph whose nodes refer only to earlier ones.
//
// Arithmetic is simplified as it's added, by rules that hold when it wraps, and a value that's
// already there is shared. A constant term moves to the outside of a sum, so that addresses a few
// bytes apart turn out to have the same base.
part graph_laws

import ./bytecode { Register, Space }
import ./meaning { Trace, has_its_shape, has_its_spans, is_before, yields }
import ./operation { Operation, shift_count }
import ./span {
  Span, anything, associates, distributes, result_is_in_span, result_span, shift_is_a_product,
}

// A node's position in its graph. A plan is mostly these and slots, so they're narrow, to keep
// loading within its 64 MB.
pub type Id = u32

// How a value changes from pass to pass: not at all, by the same amount each time, or in any other
// way. Only varying values have to be computed by the loop.
pub type Shape = fixed | stepping | varying

// Which passes a value may differ between. One that's `by_row` is the same along a row, and one
// that's `by_column` is the same in every row. A loop on its own is a single row.
pub type Scope = fixed | by_row | by_column | by_pass

table joint_scope(a: Scope, b: Scope) -> Scope {
  :fixed     | _          => b
  _          | :fixed     => a
  :by_row    | :by_row    => :by_row
  :by_column | :by_column => :by_column
  _          | _          => :by_pass
}

// How many bytes an access has. A Place keeps that in one byte, which fits beside its space.
pub type AccessSize = Int where 1 <= it <= 4
pub type PlaceSize = u8 where 1 <= it <= 4

// An Address in terms of nodes. One that `starts_row` is loaded once, before its row's passes.
pub data Place {
  space: Space,
  size: PlaceSize,
  starts_row: Bool = false,
  column: Id,
  offset: i32,
  row: Id,
}

pub type Node =
  | constant(i32)
  // A register as the loop begins.
  | input(Register)
  | width(Space)
  | height(Space)
  // The number of the pass in its row, and of the row, from 0.
  | column
  | row
  // A register as the pass before left it, or the row before.
  | carried(Register)
  | row_carried(Register)
  // A register such as a total, just after its only use has combined it with a node.
  | running(Register, Operation, Id)
  | compute(Operation, Id, Id)
  | select(Id, Id, Id)
  | load(Place)
  | store(Id, Place)
  // A store under a condition, which comes first. A refined graph has none.
  | store_if(Id, Id, Place)
  // Adds a node to the number at a place. The places of any two passes are the same or apart.
  | tally(Id, Place)
  // Has no value. The graph is only right if the node is never above this.
  | at_most(Id, i32)

// Returns the node with `f` applied to each one that it refers to.
pub fn Node.renamed(self, f: fn(Id) -> Id) -> Node {
  match self {
    :constant(_) | :input(_) | :width(_) | :height(_) => self
    :column | :row | :carried(_) | :row_carried(_) => self
    :running(register, operation, by) => :running(register, operation, f(by))
    :compute(operation, left, right) => :compute(operation, f(left), f(right))
    :select(condition, yes, no) => :select(f(condition), f(yes), f(no))
    :at_most(id, limit) => :at_most(f(id), limit)
    :load(place) => :load(place.renamed(f))
    :store(from, place) => :store(f(from), place.renamed(f))
    :tally(amount, place) => :tally(f(amount), place.renamed(f))
    :store_if(condition, from, place) => :store_if(f(condition), f(from), place.renamed(f))
  }
}

pub fn Node.place(self) -> Place? {
  match self {
    :load(place) | :store(_, place) | :store_if(_, _, place) | :tally(_, place) => place
    else => none
  }
}

pub fn Place.renamed(self, f: fn(Id) -> Id) -> Place {
  Place { ..self, column: f(@column), row: f(@row) }
}

pub fn Node.each_operand(self, f: fn(Id)) {
  _ = @renamed(id => {
    f(id)
    id
  })
}

// `span` holds on every run, whatever the registers and the windows are.
pub data Value { node: Node, shape: Shape, scope: Scope, span: Span }

pub type Graph { pub readonly values: List<Value>, ids: Map<Node, Id> }
  claim every id in 0..@values.size { has_its_shape(@values, id) }
  claim every node, id in @ids { id < @values.size and @values[id].node == node }
  claim has_its_spans(@values)

// Whether this is the earlier graph, perhaps with more nodes.
pub spec fn Graph.extends(self, earlier: Graph) -> Bool {
  earlier.values.size <= @values.size
    and (every id in 0..earlier.values.size { @values[id] == earlier.values[id] })
    and every trace: Trace {
      if trace.fits(@values) { trace.fits(earlier.values) }
    }
}

// Whether a node has an operation's result on every pass, and still faults if that would.
pub spec fn Graph.computes(self, id: Id, operation: Operation, left: Id, right: Id) -> Bool {
  id < @values.size and every trace: Trace {
    if trace.fits(@values) { @does(trace, id, operation, trace.of(left), trace.of(right)) }
  }
}

pub spec fn Graph.computes_by(self, id: Id, operation: Operation, left: Id, by: i32) -> Bool {
  id < @values.size and every trace: Trace {
    if trace.fits(@values) { @does(trace, id, operation, trace.of(left), by) }
  }
}

pub spec fn Graph.does(
  self,
  trace: Trace,
  id: Id,
  operation: Operation,
  left: i32,
  right: i32,
) -> Bool {
  if operation.divides() and right == 0 {
    id < @values.size and trace.divides_by_zero(@values[id].node)
  } else {
    trace.of(id) == operation.apply(left, right)
  }
}

pub fn Graph.new() -> Graph { Graph { values: [], ids: Map() } }

pub fn Graph.node(self, id: Id) -> Node { @values[id].node }

pub fn Graph.shape(self, id: Id) -> Shape { @values[id].shape }

pub fn Graph.scope(self, id: Id) -> Scope { @values[id].scope }

pub fn Graph.span(self, id: Id) -> Span { @values[id].span }

pub fn Graph.constant_of(self, id: Id) -> i32? {
  claim if result is some(number) {
    every trace: Trace {
      if trace.fits(@values) { trace.of(id) == number }
    }
  }

  if @node(id) is :constant(number) { number } else { none }
}

// Whether the node has to be cleared before the loop runs, even if its value is never used.
pub fn Graph.may_fault(self, id: Id) -> Bool {
  match @node(id) {
    :load(_) | :store(..) | :store_if(..) | :tally(..) | :at_most(..) => true
    :compute(operation, _, divisor) | :running(_, operation, divisor) => {
      operation.divides() and @span(divisor).has(0)
    }
    else => false
  }
}

// Whether `node` is of a kind that can fault, and wasn't simplified away as it was added at `id`.
pub fn Graph.keeps_check(self, id: Id, node: Node) -> Bool {
  match node {
    :compute(operation, ..) | :running(_, operation, _) => operation.divides() and @node(id) == node
    else => node is :at_most(..) or node.place() is not none
  }
}

// Returns a node that has the same value, which may be an old one.
// allow(may-not-terminate): the inner `select` chooses a constant, so it isn't changed again
pub fn Graph.add(edit self, node: Node) -> Id {
  claim @extends(old self)
  claim if is_before(node, old @values.size) {
    result < @values.size and every trace: Trace {
      if trace.fits(@values) { trace.is_same(node, result, @values) }
    }
  }

  match node {
    :compute(operation, left, right) => @compute(operation, left, right)
    :select(_, yes, no) if yes == no => yes
    :select(condition, yes, no) if @constant_of(condition) is some(truth) => {
      if truth != 0 { yes } else { no }
    }
    // A count under an `if` becomes a plain total.
    :select(condition, yes, no) if @amount_added(no, yes) is some(amount) => {
      @compute(:add, no, @add(:select(condition, amount, @constant(0))))
    }
    :load(place) => @insert(:load(@normalized(place)))
    :store(from, place) => @insert(:store(from, @normalized(place)))
    :store_if(condition, from, place) => @insert(:store_if(condition, from, @normalized(place)))
    else => @insert(node)
  }
}

// If `sum` is a carried register plus some node, returns that node.
fn Graph.amount_added(self, carried: Id, sum: Id) -> Id? {
  :compute(:add, left, right) = @node(sum) else return none
  if left == carried and @node(carried) is :carried(_) { right } else { none }
}

pub fn Graph.constant(edit self, number: i32) -> Id {
  claim @extends(old self) and result < @values.size and @values[result].node == :constant(number)
  claim every trace: Trace {
    if trace.fits(@values) { trace.of(result) == number }
  }

  @insert(:constant(number))
}

pub fn Graph.compute(edit self, operation: Operation, left: Id, right: Id) -> Id {
  claim @extends(old self) and @computes(result, operation, left, right)

  match (@constant_of(left), @constant_of(right)) {
    (some(a), some(b)) if b != 0 or not operation.divides() => @constant(operation.apply(a, b))
    (_, some(b)) => @compute_by(operation, left, b)
    (some(a), _) if operation is :add | :mul | :bit_and => @compute_by(operation, right, a)
    _ if operation is :add | :sub => @sum(operation, left, right)
    _ if operation is :bit_or and @possible_bits(left) & @possible_bits(right) == 0 => {
      proof separate_bits_add_up(self, left, right)
      @insert(:compute(:add, left, right))
    }
    else => @insert(:compute(operation, left, right))
  }
}

// An operation whose right operand is a constant.
// allow(may-not-terminate): no node has two constant terms or factors, so this goes a few deep
pub fn Graph.compute_by(edit self, operation: Operation, left: Id, by: i32) -> Id {
  claim @extends(old self) and @computes_by(result, operation, left, by)

  if @constant_of(left) is some(a) and (by != 0 or not operation.divides()) {
    return @constant(operation.apply(a, by))
  }

  (base, term) = @split(left)
  match operation {
    :sub => @compute_by(:add, left, 0 -% by)
    :shl => @compute_by(:mul, left, i32(1) <<% shift_count(by))
    :add if term +% by == 0 => base
    :add => @insert_by(:add, base, term +% by)
    :mul if by == 0 => @constant(0)
    :mul if by == 1 => left
    :mul if term != 0 => @compute_by(:add, @compute_by(:mul, base, by), term *% by)
    :mul if @operand_of(:mul, left) is some((inner, factor)) => {
      @compute_by(:mul, inner, factor *% by)
    }
    :shr | :ushr if shift_count(by) == 0 => left
    :shr if @span(left).low >= 0 => @insert_by(:ushr, left, by)
    :bit_and if @possible_bits(left) & ~by == 0 => {
      proof mask_keeps_all(self, left, by)
      left
    }
    :div if reciprocal(by, @span(left)) is some((factor, bits)) => {
      @compute_by(:ushr, @compute_by(:mul, left, factor), bits)
    }
    else => @insert_by(operation, left, by)
  }
}

// Returns a factor and a shift that together divide any number in the span exactly, with no
// overflow.
fn reciprocal(divisor: i32, dividends: Span) -> (i32, i32)? {
  claim if result is some((factor, bits)) { is_reciprocal(factor, bits, divisor, dividends) }

  if divisor <= 0 or dividends.low < 0 { return none }
  for bits in 0..31 {
    factor = (1 << bits).ceil_div(divisor)
    if factor * dividends.high > i32.max_value() { break }

    // The product is too large by this much, which has to be too little to reach the next quotient.
    excess = (factor * divisor - (1 << bits)) * dividends.high
    if excess < 1 << bits {
      proof reciprocal_is_found(i32(factor), i32(bits), divisor, dividends)
      return (i32(factor), i32(bits))
    }
  }

  none
}

// Any bit that's set in one of the node's values is set in the result.
pub fn Graph.possible_bits(self, id: Id) -> i32 {
  claim every trace: Trace {
    if trace.fits(@values) { trace.of(id) & ~result == 0 }
  }

  span = @span(id)
  var bits = bits_of(span)
  if @operand_of(:bit_and, id) is some((_, mask)) { bits &= mask }
  if @operand_of(:mul, id) is some((_, factor)) { bits &= factor | (0 -% factor) }
  prove every trace: Trace {
    if trace.fits(@values) { trace.of(id) & ~bits == 0 }
  } by {
    value = trace.of(id)
    prove span.has(value) and trace.gives(@node(id), value)
    bits_are_below_top(value, span)
    if @operand_of(:bit_and, id) is some((inner, mask)) {
      prove value == trace.of(inner) & mask
      masks_combine(trace.of(inner), mask, mask)
      masks_combine(value, bits_of(span), mask)
    }

    if @operand_of(:mul, id) is some((inner, factor)) {
      prove value == trace.of(inner) *% factor
      product_keeps_low_zeros(trace.of(inner), factor)
      masks_combine(value, bits_of(span), factor | (0 -% factor))
    }
  }

  bits
}

fn bits_of(span: Span) -> i32 {
  if span.low < 0 { -1 } else { i32((1 << u32(span.high).bit_width()) - 1) }
}

// If the node does this operation with a constant, returns the other operand and the constant.
pub fn Graph.operand_of(self, operation: Operation, id: Id) -> (Id, i32)? {
  claim if result is some((operand, by)) { @computes_by(id, operation, operand, by) }

  :compute(found, left, right) = @node(id) else return none
  if found == operation { (left, try @constant_of(right)) } else { none }
}

// Returns a node and a constant whose sum is this node.
pub fn Graph.split(self, id: Id) -> (Id, i32) {
  claim every trace: Trace {
    if trace.fits(@values) { trace.of(id) == trace.of(result.0) +% result.1 }
  }

  @operand_of(:add, id) else (id, 0)
}

fn Graph.sum(edit self, operation: Operation, left: Id, right: Id) -> Id {
  require operation is :add | :sub
  claim @extends(old self) and @computes(result, operation, left, right)

  // An update of a carried register is left whole, so that it can be recognized.
  if [left, right].any(id => @node(id) is :carried(_) | :row_carried(_)) {
    return @insert(:compute(operation, left, right))
  }

  ((a, a_term), (b, b_term)) = (@split(left), @split(right))
  bases = if operation is :sub and a == b {
    @constant(0)
  } else {
    @insert(:compute(operation, a, b))
  }

  @compute_by(:add, bases, operation.apply(a_term, b_term))
}

// Moves a constant term from the column to the offset. The one wraps and the other doesn't, but if
// neither offset is negative, the two addresses are the same whenever either is inside a window.
fn Graph.normalized(edit self, place: Place) -> Place {
  claim @extends(old self)
  claim every trace: Trace {
    if trace.fits(@values) { trace.is_same_place(result, place) }
  }

  if place.offset < 0 { return place }
  (base, term) = @split(place.column)
  total = term +% place.offset
  offset = if total >= 0 { total } else { total & 3 }
  Place { ..place, column: @compute_by(:add, base, total - offset), offset }
}

fn Graph.insert_by(edit self, operation: Operation, left: Id, by: i32) -> Id {
  claim @extends(old self) and @computes_by(result, operation, left, by)

  @insert(:compute(operation, left, @constant(by)))
}

fn Graph.insert(edit self, node: Node) -> Id {
  claim @extends(old self) and result < @values.size and @values[result].node == node
  claim every trace: Trace {
    if trace.fits(@values) { trace.gives(node, trace.of(result)) }
  }

  // An access is never shared, since a store may come between two that look the same.
  is_shared = node is not (:load(_) | :store(..) | :store_if(..) | :tally(..))
  if is_shared and @ids.get(node) is some(id) { return id }
  id = Id(@values.size)
  value = Value {
    node,
    shape: @shape_of(node),
    scope: @scope_of(node),
    span: node_span(node, of => @span(of)),
  }

  @values.push(value)
  if is_shared { @ids[node] = id }
  id
}

fn Graph.shape_of(self, node: Node) -> Shape {
  match node {
    :constant(_) | :input(_) | :width(_) | :height(_) => :fixed
    :column | :row => :stepping
    :row_carried(_) => :varying
    :carried(_)
      | :running(..)
      | :load(_)
      | :store(..)
      | :store_if(..)
      | :tally(..)
      | :at_most(..) => :varying
    :compute(operation, left, right) => result_shape(operation, @shape(left), @shape(right))
    :select(condition, yes, no) => {
      if [condition, yes, no].all(id => @shape(id) is :fixed) { :fixed } else { :varying }
    }
  }
}

fn Graph.scope_of(self, node: Node) -> Scope {
  claim is_before(node, @values.size)

  var scope: Scope = match node {
    :column => :by_column
    :row | :row_carried(_) => :by_row
    :load(place) if place.starts_row => :by_row
    :carried(_) | :running(..) | :load(_) | :store(..) | :store_if(..) | :tally(..) => :by_pass
    else => :fixed
  }

  node.each_operand(id => scope = joint_scope(scope, @scope(id)))
  scope
}

// These hold even when the arithmetic wraps, since a step is taken modulo 2^32 too.
pub table result_shape(operation: Operation, left: Shape, right: Shape) -> Shape {
  _            | :fixed    | :fixed    => :fixed
  _            | :varying  | _         => :varying
  _            | _         | :varying  => :varying
  :add or :sub | _         | _         => :stepping
  :mul or :shl | :stepping | :fixed    => :stepping
  :mul         | :fixed    | :stepping => :stepping
  _            | _         | _         => :varying
}

// Returns a span that has every value of a node, given those of its operands.
pub inline fn node_span(node: Node, span_of: fn(Id) -> Span) -> Span {
  match node {
    :constant(number) => Span { low: number, high: number }
    :compute(operation, left, right) => operation_span(operation, span_of(left), span_of(right))
    :running(_, operation, by) => operation_span(operation, anything, span_of(by))
    :select(_, yes, no) => span_of(yes).join(span_of(no))
    :load(place) if place.size < 4 => Span { low: 0, high: i32((1 << (8 * Int(place.size))) - 1) }
    else => anything
  }
}

fn operation_span(operation: Operation, left: Span, right: Span) -> Span {
  claim every a: i32 {
    every b: i32 {
      every value: i32 {
        if left.has(a) and right.has(b) and yields(operation, a, b, value) { result.has(value) }
      }
    }
  } by {
    yield_is_in_span(operation, left, right, a, b, value)
  }

  result_span(operation, left, right)
}
