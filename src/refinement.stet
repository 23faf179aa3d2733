// Builds a loop's graph a second time, now that all of it is known. That drops the values which
// nothing needs, and finds the carried registers that needn't wait for the pass before.
import ./graph { Graph, Id, Node }
import ./operation { Operation }
import ./translation { Body, Carry }

pub fn refine(body: Body) -> Body {
  var rewriter = Rewriter {
    body,
    graph: Graph(),
    uses: count_uses(body),
    ids: body.graph.values.map(_ => none),
  }

  for id in 0..body.graph.values.size {
    if rewriter.is_needed(id) and not is_leaf(body.graph.node(id)) { rewriter.rewrite(id) }
  }

  carries = body.carries.map(carry => {
    Carry { ..carry, first: rewriter.get(carry.first), last: rewriter.get(carry.last) }
  })

  fuel = rewriter.get(body.fuel)
  Body { graph: take rewriter.graph, carries, fuel }
}

// How many times each node is used, by the loop or by the nodes that it needs.
fn count_uses(body: Body) -> List<Size> {
  var uses = body.graph.values.map(_ => Size(0))
  uses[body.fuel] += 1
  for carry in body.carries {
    for id in [carry.first, carry.last] { uses[id] += 1 }
  }

  for id, value in reverse body.graph.values {
    if uses[id] > 0 or body.graph.may_fault(id) {
      value.node.each_operand(operand => uses[operand] += 1)
    }
  }

  uses
}

// A leaf is only added when it's first used.
fn is_leaf(node: Node) -> Bool {
  node is :constant(_) | :input(_) | :width(_) | :height(_) | :carried(_)
}

// `ids` gives the new node for each old one.
type Rewriter { body: read Body, graph: Graph, uses: List<Size>, ids: List<Id?> }

fn Rewriter.is_needed(self, old_id: Id) -> Bool {
  @uses[old_id] > 0 or @body.graph.may_fault(old_id)
}

fn Rewriter.get(edit self, old_id: Id) -> Id {
  if @ids[old_id] is none { @rewrite(old_id) }
  @ids[old_id] else panic("it has just been rewritten")
}

fn Rewriter.rewrite(edit self, old_id: Id) {
  node =
    @induction(old_id) else @running(old_id) else @body.graph.node(old_id).renamed(id => @get(id))
  @ids[old_id] = match node {
    // A pass that doesn't store puts back what was there. The place has been cleared either way.
    :store_if(condition, from, place) => {
      kept = @graph.add(:load(place))
      @graph.add(:store(@graph.add(:select(condition, from, kept)), place))
    }
    else => @graph.add(node)
  }
}

// If the old node is a carried register, returns its carry.
fn Rewriter.carry_of(self, old_id: Id) -> Carry? {
  :carried(register) = @body.graph.node(old_id) else return none
  @body.carries.first_where(carry => carry.register == register)
}

// If a pass leaves a carried register combined with one other node, returns how and that node.
fn Rewriter.update(self, carried: Id) -> (Operation, Id)? {
  :compute(operation, left, right) =
    @body.graph.node((try @carry_of(carried)).last) else return none
  if left == carried and right != carried { return (operation, right) }
  if left != carried and right == carried and operation is :add { return (operation, left) }
  none
}

// A register that only gains or loses the same amount on each pass is a stepping value.
fn Rewriter.induction(edit self, old_id: Id) -> Node? {
  (operation, by) = try @update(old_id)
  if operation is not (:add | :sub) or @body.graph.shape(by) is not :fixed { return none }
  distance = @graph.compute(:mul, @graph.add(:column), @get(by))
  :compute(operation, @get((try @carry_of(old_id)).first), distance)
}

// A total that's only read to be updated can be kept up in a loop of its own.
fn Rewriter.running(edit self, old_id: Id) -> Node? {
  :compute(_, left, right) = @body.graph.node(old_id) else return none
  for carried in [left, right] {
    if @carry_of(carried) is some(carry)
        and carry.last == old_id
        and @uses[carried] == 1
        and @update(carried) is some((operation, by))
        and (operation is not (:add | :sub) or @body.graph.shape(by) is not :fixed) {
      return :running(carry.register, operation, @get(by))
    }
  }

  none
}
