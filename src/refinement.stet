// Builds a loop's graph a second time, now that all of it is known. That drops the values which
// nothing needs, finds the carried registers that needn't wait for the pass before, and joins the
// accesses to a pixel's channels into one.
import ./channels { Channel, Pending, find_channels }
import ./graph { Graph, Id, Node, Place }
import ./operation { Operation }
import ./tallies { Tallies, find_tallies }
import ./translation { Body, Carry, Rows }

pub fn refine(body: Body) -> Body {
  uses = count_uses(body)
  var rewriter = Rewriter {
    body,
    graph: Graph(),
    tallies: find_tallies(body.graph, uses),
    uses,
    ids: body.graph.values.map(_ => none),
    channels: find_channels(body.graph),
  }

  // These come first, so that the count of a row can be found before anything else.
  bounds = body.rows.map(rows => (rewriter.get(rows.start), rewriter.get(rows.limit)))
  for id in 0..body.graph.values.size {
    if rewriter.is_needed(id) and not is_leaf(body.graph.node(id)) { rewriter.rewrite(id) }
  }

  rewriter.pending.flush(edit rewriter.graph)
  rows: Rows? = if body.rows is some(old_rows) and bounds is some((start, limit)) {
    Rows {
      start,
      limit,
      carries: rewriter.carries(old_rows.carries),
      fuel: rewriter.get(old_rows.fuel),
    }
  } else {
    none
  }

  (carries, fuel) = (rewriter.carries(body.carries), rewriter.get(body.fuel))
  Body { graph: take rewriter.graph, carries, fuel, rows }
}

// How many times each node is used, by the loop or by the nodes that it needs.
pub fn count_uses(body: Body) -> List<Size> {
  var uses = body.graph.values.map(_ => Size(0))
  uses[body.fuel] += 1
  for carry in body.carries {
    for id in [carry.first, carry.last] { uses[id] += 1 }
  }

  if body.rows is some(rows) {
    uses[rows.fuel] += 1
    for carry in rows.carries { uses[carry.last] += 1 }
  }

  for id, value in reverse body.graph.values {
    if uses[id] > 0 or body.graph.may_fault(id) {
      value.node.each_operand(operand => uses[operand] += 1)
    }
  }

  uses
}

// A leaf is only added when it's first used.
fn is_leaf(node: Node) -> Bool {
  node is :constant(_) | :input(_) | :width(_) | :height(_) | :carried(_) | :row_carried(_)
}

// `ids` gives the new node for each old one.
type Rewriter {
  body: read Body,
  graph: Graph,
  uses: List<Size>,
  ids: List<Id?>,
  channels: Map<Id, Channel>,
  tallies: Tallies,
  // The loads from sources so far. Those can be shared, since nothing writes a source.
  pixels: Map<Place, Id> = Map(),
  pending: Pending = Pending(),
}

fn Rewriter.is_needed(self, old_id: Id) -> Bool {
  (@uses[old_id] > 0 or @body.graph.may_fault(old_id)) and not @tallies.replaced.has(old_id)
}

fn Rewriter.get(edit self, old_id: Id) -> Id {
  if @ids[old_id] is none { @rewrite(old_id) }
  @ids[old_id] else panic("it has just been rewritten")
}

fn Rewriter.carries(edit self, old_carries: [Carry]) -> List<Carry> {
  old_carries.map(carry => Carry { ..carry, first: @get(carry.first), last: @get(carry.last) })
}

fn Rewriter.rewrite(edit self, old_id: Id) {
  if @channels.get(old_id) is some(channel) {
    @ids[old_id] = @read_channel(channel)
    return
  }

  if @tallies.by_store.get(old_id) is some(tally) {
    @pending.flush(edit @graph)
    varying = if tally.varying is some(id) { @get(id) } else { @graph.constant(0) }
    amount = @graph.compute_by(:add, varying, tally.constant)
    _ = @graph.add(:tally(amount, tally.place.renamed(id => @get(id))))
    return
  }

  node =
    @induction(old_id) else @running(old_id) else @body.graph.node(old_id).renamed(id => @get(id))
  match node {
    :store(from, place) => @pending.store(edit @graph, none, from, place)
    :store_if(condition, from, place) => @pending.store(edit @graph, condition, from, place)
    else => {
      if node is :load(_) { @pending.flush(edit @graph) }
      @ids[old_id] = @graph.add(node)
    }
  }
}

fn Rewriter.read_channel(edit self, channel: Channel) -> Id {
  place = channel.pixel.renamed(id => @get(id))
  pixel = @pixels.get(place) else @graph.add(:load(place))
  @pixels[place] = pixel
  shifted = @graph.compute_by(:ushr, pixel, i32(8 * channel.offset))
  @graph.compute_by(:bit_and, shifted, i32.wrap((1 << (8 * channel.size)) - 1))
}

// If the old node is a carried register, returns its carry.
fn Rewriter.carry_of(self, old_id: Id) -> Carry? {
  match @body.graph.node(old_id) {
    :carried(register) => @body.carries.first_where(carry => carry.register == register)
    :row_carried(register) =>
      (try @body.rows).carries.first_where(carry => carry.register == register)
    else => none
  }
}

// If a pass leaves a carried register combined with one other node, returns how and that node.
fn Rewriter.update(self, carried: Id) -> (Operation, Id)? {
  :compute(operation, left, right) =
    @body.graph.node((try @carry_of(carried)).last) else return none
  if left == carried and right != carried { return (operation, right) }
  if left != carried and right == carried and operation is :add { return (operation, left) }
  none
}

fn Rewriter.is_induction(self, carried: Id) -> Bool {
  some((:add | :sub, by)) = @update(carried) else return false
  scope = @body.graph.scope(by)
  scope is :fixed or (scope is :by_row and @body.graph.node(carried) is :carried(_))
}

// A register that only gains or loses the same amount on each pass needn't be carried.
fn Rewriter.induction(edit self, old_id: Id) -> Node? {
  if not @is_induction(old_id) { return none }
  (operation, by) = try @update(old_id)
  pass = @graph.add(if @body.graph.node(old_id) is :carried(_) { :column } else { :row })
  distance = @graph.compute(:mul, pass, @get(by))
  :compute(operation, @get((try @carry_of(old_id)).first), distance)
}

// In a loop on its own, a total that's only read to be updated can be kept up by a single step.
fn Rewriter.running(edit self, old_id: Id) -> Node? {
  if @body.rows is not none { return none }
  :compute(_, left, right) = @body.graph.node(old_id) else return none
  for carried in [left, right] {
    if @carry_of(carried) is some(carry)
        and carry.last == old_id
        and @uses[carried] == 1
        and not @is_induction(carried)
        and @update(carried) is some((operation, by)) {
      return :running(carry.register, operation, @get(by))
    }
  }

  none
}
