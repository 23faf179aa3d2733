// Builds a loop's graph a second time, now that all of it is known. That drops the values which
// nothing needs, finds the carried registers that needn't wait for the pass before, and joins the
// accesses to a pixel's channels into one.
import ./channels { Channel, Pending, find_channels }
import ./graph { Graph, Id, Node, Place, Scope }
import ./operation { Operation }
import ./tallies { Tallies, find_tallies }
import ./translation { Body, Carry, Origin, Rows }

pub fn refine(body: Body) -> Body {
  uses = count_uses(body)
  var rewriter = Rewriter {
    body,
    graph: Graph(),
    tallies: find_tallies(body.graph, uses),
    uses,
    ids: body.graph.values.map(_ => none),
    channels: find_channels(body.graph),
    instructions: body.instructions(),
  }

  // Going by scope means that an induction's step is there when it's wanted, and that the count of
  // a row can be found from the first few nodes.
  for scope in Scope.all {
    for at, value in body.graph.values {
      id = Id(at)
      is_carried = value.node is :carried(_) | :row_carried(_)
      if value.scope == scope and rewriter.is_needed(id) and not is_carried { rewriter.rewrite(id) }
    }
  }

  rewriter.pending.flush(edit rewriter.graph)
  rows = body.rows.map(old_rows => Rows {
    inner: old_rows.inner,
    start: rewriter.get(old_rows.start),
    limit: rewriter.get(old_rows.limit),
    carries: rewriter.carries(old_rows.carries),
    fuel: rewriter.get(old_rows.fuel),
    leaves_last: old_rows.leaves_last,
  })

  (carries, fuel) = (rewriter.carries(body.carries), rewriter.get(body.fuel))
  origins = rewriter.origins + rewriter.pending.origins
  Body { graph: take rewriter.graph, carries, fuel, rows, has_if: body.has_if, origins }
}

// How many times each node is used, by the loop or by the nodes that it needs.
pub fn count_uses(body: Body) -> List<Size> {
  var uses = body.graph.values.map(_ => Size(0))
  uses[body.fuel] += 1
  for carry in body.carries {
    for id in [carry.first, carry.last] { uses[id] += 1 }
  }

  if body.rows is some(rows) {
    for id in [rows.start, rows.limit, rows.fuel] { uses[id] += 1 }
    for carry in rows.carries {
      for id in [carry.first, carry.last] { uses[id] += 1 }
    }
  }

  for id, value in reverse body.graph.values {
    if uses[id] > 0 or body.graph.may_fault(Id(id)) {
      value.node.each_operand(operand => uses[operand] += 1)
    }
  }

  uses
}

// `ids` gives the new node for each old one. `instructions` is by old node, and `origins` has new
// ones.
type Rewriter {
  body: read Body,
  graph: Graph,
  uses: List<Size>,
  ids: List<Id?>,
  channels: Map<Id, Channel>,
  tallies: Tallies,
  instructions: Map<Id, u32>,
  origins: List<Origin> = [],
  // The loads from sources so far. Those can be shared, since nothing writes a source.
  pixels: Map<Place, Id> = Map(),
  pending: Pending = Pending(),
}

fn Rewriter.is_needed(self, old_id: Id) -> Bool {
  (@uses[old_id] > 0 or @body.graph.may_fault(old_id)) and not @tallies.replaced.has(old_id)
}

// A carried register is only rewritten when it's first used, which keeps a chain short.
// allow(may-not-terminate): no other node is rewritten here, and its operands already have been
fn Rewriter.get(edit self, old_id: Id) -> Id {
  if @ids[old_id] is none { @rewrite(old_id) }
  @ids[old_id] else panic("it has just been rewritten")
}

fn Rewriter.carries(edit self, old_carries: [Carry]) -> List<Carry> {
  old_carries.map(carry => Carry { ..carry, first: @get(carry.first), last: @get(carry.last) })
}

// allow(may-not-terminate): see `get`
fn Rewriter.rewrite(edit self, old_id: Id) {
  if @channels.get(old_id) is some(channel) {
    @ids[old_id] = @read_channel(old_id, channel)
    return
  }

  // An update such as adding 0 has been simplified away, so it can't be found as an induction.
  if @carry_of(old_id) is some(carry) and carry.last == old_id {
    @ids[old_id] = @get(carry.first)
    return
  }

  if @tallies.by_store.get(old_id) is some(tally) {
    @pending.flush(edit @graph)
    varying = if tally.varying is some(id) { @get(id) } else { @graph.constant(0) }
    amount = @graph.compute_by(:add, varying, tally.constant)
    node = @graph.add(:tally(amount, tally.place.renamed(id => @get(id))))
    for replaced in [tally.load, old_id] { @move_origin(replaced, node) }
    return
  }

  node =
    @induction(old_id) else @running(old_id) else @body.graph.node(old_id).renamed(id => @get(id))
  match node {
    :store(from, place) => @pending.store(edit @graph, @instruction(old_id), none, from, place)
    :store_if(condition, from, place) =>
      @pending.store(edit @graph, @instruction(old_id), condition, from, place)
    else => {
      if node is :load(_) { @pending.flush(edit @graph) }
      id = @graph.add(node)
      @ids[old_id] = id
      if @graph.keeps_check(id, node) { @move_origin(old_id, id) }
    }
  }
}

fn Rewriter.instruction(self, old_id: Id) -> u32 {
  @instructions.get(old_id) else panic("what can fault has an origin")
}

fn Rewriter.move_origin(edit self, old_id: Id, node: Id, offset: u8 = 0) {
  @origins.push(Origin { instruction: @instruction(old_id), node, offset })
}

fn Rewriter.read_channel(edit self, old_id: Id, channel: Channel) -> Id {
  place = channel.pixel.renamed(id => @get(id))
  pixel = @pixels.get(place) else @graph.add(:load(place))
  @pixels[place] = pixel
  @move_origin(old_id, pixel, u8(channel.offset))
  channel.extract(edit @graph, pixel)
}

// If the old node is a carried register, returns its carry.
fn Rewriter.carry_of(self, old_id: Id) -> Carry? {
  match @body.graph.node(old_id) {
    :carried(register) => @body.carries.first_where(carry => carry.register == register)
    :row_carried(register) =>
      (try @body.rows).carries.first_where(carry => carry.register == register)
    else => none
  }
}

// If a pass leaves a carried register combined with one other node, returns how and that node.
fn Rewriter.update(self, carried: Id) -> (Operation, Id)? {
  :compute(operation, left, right) =
    @body.graph.node((try @carry_of(carried)).last) else return none
  if left == carried and right != carried { return (operation, right) }
  if left != carried and right == carried and operation is :add { return (operation, left) }
  none
}

fn Rewriter.is_induction(self, carried: Id) -> Bool {
  some((:add | :sub, by)) = @update(carried) else return false
  scope = @body.graph.scope(by)
  scope is :fixed or (scope is :by_row and @body.graph.node(carried) is :carried(_))
}

// A register that only gains or loses the same amount on each pass needn't be carried.
fn Rewriter.induction(edit self, old_id: Id) -> Node? {
  if not @is_induction(old_id) { return none }
  (operation, by) = try @update(old_id)
  pass = @graph.add(if @body.graph.node(old_id) is :carried(_) { :column } else { :row })
  distance = @graph.compute(:mul, pass, @get(by))
  :compute(operation, @get((try @carry_of(old_id)).first), distance)
}

// In a loop on its own, a total that's only read to be updated can be kept up by a single step.
fn Rewriter.running(edit self, old_id: Id) -> Node? {
  if @body.rows is not none { return none }
  :compute(_, left, right) = @body.graph.node(old_id) else return none
  for carried in [left, right] {
    if @carry_of(carried) is some(carry)
        and carry.last == old_id
        and @uses[carried] == 1
        and not @is_induction(carried)
        and @update(carried) is some((operation, by)) {
      return :running(carry.register, operation, @get(by))
    }
  }

  none
}
