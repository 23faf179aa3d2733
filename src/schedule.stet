// Turns a loop's graph into the steps that compute it, and gives each value a slot. A slot is used
// again once its value has been read for the last time, so that they all stay in the nearest cache.
import ./bytecode { Register }
import ./graph { Graph, Id, Place, Scope, Value }
import ./lanes { Choice, Slot, Sum, Term }
import ./operation { Operation }
import ./refinement { count_uses }
import ./sums { find_inner_sums, sum_for, tune_sums }
import ./translation { Body }

// Where the passes of an access go, beyond what its Reach says. In the first two, there's a slot if
// the row is varying but the same along each row of passes. That has a lane for each of those rows.
pub type Route =
  | strided(Slot?)
  // The first slot has each pass's column.
  | indexed(Slot, Slot?)
  // The slots have each pass's column and row.
  | scattered(Slot, Slot)

// `access` is a position in the schedule's `accesses`. `has_same_columns` says that every row of
// passes goes to the same columns.
pub data Transfer { access: Size, route: Route, has_same_columns: Bool }

pub type Action =
  // A stepping node.
  | trace(Id)
  // Gives each pass the value of its row.
  | spread(Slot)
  | compute(Operation, Slot, Slot)
  | sum(Sum)
  | select(Choice)
  // Updates one of the schedule's `held` values.
  | running(Size, Operation, Slot)
  | load(Transfer)
  | store(Slot, Transfer)
  // Adds a slot to the numbers that are there.
  | tally(Slot, Transfer)
  // Adds a slot to the fuel that's been used.
  | spend(Slot)

// `out` means nothing if the action makes no value.
pub data Step { out: Slot, scope: Scope, action: Action }

pub type AccessKind = load | store | tally

// `route` names nodes, and not slots. `step` is a position among the steps, or none for a load
// whose value isn't used.
pub data Access { node: Id, place: Place, route: Route, kind: AccessKind, step: u32? }

// Whether the access takes its column from a slot, and whether it takes its row from one.
pub fn Route.lists_columns(self) -> Bool { self is not :strided(_) }

pub fn Route.lists_rows(self) -> Bool { self is not (:strided(none) | :indexed(_, none)) }

// Whether the access is a node's, and any coordinate that has no slot can be foreseen.
pub spec fn Access.is_of(self, values: [Value]) -> Bool {
  @node < values.size
    and values[@node].node.place() == @place
    and @place.column < values.size
    and @place.row < values.size
    and (@route.lists_columns() or values[@place.column].shape is not :varying)
    and (@route.lists_rows() or values[@place.row].shape is not :varying)
}

// Whether these are the accesses of the nodes before `end`, with none left out.
pub spec fn are_accesses(accesses: [Access], values: [Value], end: Int) -> Bool {
  (every access in accesses { access.is_of(values) }) and every id in 0..min(end, values.size) {
    values[id].node.place() is none or any access in accesses { access.node == id }
  }
}

// A value that one pass leaves in `next`, and the pass after it finds in `slot`. A row's first pass
// finds `first`. In a loop on its own, it's one of the schedule's `held` values between passes.
pub data Handover { held: Size, first: Slot, slot: Slot, next: Slot }

// The steps from `first` up to `end`. A chain may have none, if its registers only change places,
// as in a swap. No step reads them then, but they still have to be handed over a pass at a time.
pub data Steps { first: Size, end: Size } where first <= end

pub fn Steps.including(self, other: Steps?) -> Steps {
  so_far = other else return self
  Steps { first: min(@first, so_far.first), end: max(@end, so_far.end) }
}

// The value of a live register after the last pass. It has a slot if it's varying.
pub data Outcome { register: Register, node: Id, slot: Slot? }

// A varying column or row of an access, which depends on no pixel, and on only one of the counters.
pub data Coordinate { node: Id, slot: Slot, scope: Scope }

pub data Schedule {
  slot_count: Size,
  // The slots that hold fixed nodes.
  constants: List<(Slot, Id)>,
  // First those with a lane for each row, then those that are the same in every row, and then the
  // rest.
  steps: List<Step>,
  first_by_column: Size,
  first_by_pass: Size,
  accesses: List<Access>,
  coordinates: List<Coordinate>,
  // The first value of each register that goes from pass to pass.
  held: List<Id>,
  handovers: List<Handover>,
  // The steps that read or make the values which are handed over.
  handing_over: Steps?,
  outcomes: List<Outcome>,
  // What each pass and each row use, apart from any `spend`.
  fuel_per_pass: Size,
  fuel_per_row: Size,
}

pub fn Schedule.by_row(self) -> [Step] { @steps[..@first_by_column] }

pub fn Schedule.by_column(self) -> [Step] { @steps[@first_by_column..@first_by_pass] }

pub fn Schedule.by_pass(self) -> [Step] { @steps[@first_by_pass..] }

fn Action.renamed(self, f: fn(Slot) -> Slot) -> Action {
  match self {
    :trace(_) => self
    :spread(rows) => :spread(f(rows))
    :compute(operation, left, right) => :compute(operation, f(left), f(right))
    :sum(sum) =>
      :sum(Sum { ..sum, terms: sum.terms.map(term => Term { ..term, from: f(term.from) }) })
    :select(Choice { comparison, left, right, yes, no }) => {
      :select(Choice { comparison, left: f(left), right: f(right), yes: f(yes), no: f(no) })
    }
    :running(held, operation, by) => :running(held, operation, f(by))
    :load(transfer) => :load(transfer.renamed(f))
    :store(from, transfer) => :store(f(from), transfer.renamed(f))
    :tally(amount, transfer) => :tally(f(amount), transfer.renamed(f))
    :spend(fuel) => :spend(f(fuel))
  }
}

fn Transfer.renamed(self, f: fn(Slot) -> Slot) -> Transfer {
  route: Route = match @route {
    :strided(rows) => :strided(rows.map(slot => f(slot)))
    :indexed(columns, rows) => :indexed(f(columns), rows.map(slot => f(slot)))
    :scattered(columns, rows) => :scattered(f(columns), f(rows))
  }

  Transfer { ..self, route }
}

fn Action.each_input(self, f: fn(Slot)) {
  _ = @renamed(slot => {
    f(slot)
    slot
  })
}

fn Action.makes_value(self) -> Bool { self is not (:store(..) | :tally(..) | :spend(_)) }

pub fn Action.transfer(self) -> Transfer? {
  if self is :load(transfer) | :store(_, transfer) | :tally(_, transfer) { transfer } else { none }
}

pub fn Schedule.new(body: Body) -> Schedule {
  claim are_accesses(result.accesses, body.graph.values, body.graph.values.size)

  graph = body.graph
  var drafter = Drafter {
    body,
    is_spread: graph.values.map(_ => false),
    is_inner_sum: find_inner_sums(graph, count_uses(body)),
  }

  var handovers = List<Handover>()
  for at, value in graph.values {
    invariant drafter.body == body and are_accesses(drafter.accesses, graph.values, at)

    id = Id(at)
    if value.node is :carried(register) {
      held = held_number(body, register)
      handovers.push(Handover { held, first: body.carries[held].first, slot: id, next: id })
    } else if drafter.action_for(id) is some(action) {
      drafter.steps.push(Step { out: id, action, scope: value.scope })
    }
  }

  for edit handover in handovers {
    handover.next = drafter.operand(body.carries[handover.held].last, :by_pass)
  }

  fuel_per_pass = drafter.spend(body.fuel, :by_pass)
  fuel_per_row = if body.rows is some(rows) { drafter.spend(rows.fuel, :by_row) } else { 0 }
  var schedule = Schedule {
    slot_count: 0,
    constants: [],
    steps: tune_sums(drafter.steps, Slot(2 * graph.values.size)),
    first_by_column: 0,
    first_by_pass: 0,
    coordinates: coordinates_of(graph, drafter.accesses),
    accesses: take drafter.accesses,
    held: body.carries.map(carry => carry.first),
    handovers,
    handing_over: none,
    outcomes: (if body.rows is some(rows) { rows.carries[..] } else { body.carries[..] }).map(
      carry => {
        slot = if graph.shape(carry.last) is :varying { carry.last } else { none }
        Outcome { register: carry.register, node: carry.last, slot }
      }
    ),
    fuel_per_pass,
    fuel_per_row,
  }

  schedule.drop_unused_steps(graph)
  schedule.order_steps()
  schedule.give_slots(graph)

  // These last as long as the routine, and up to half of each could be spare room.
  schedule.steps.shrink_to_fit()
  schedule.accesses.shrink_to_fit()
  schedule
}

// A load whose value isn't used can still fault, so its coordinates have to be measured too.
fn coordinates_of(graph: Graph, accesses: [Access]) -> List<Coordinate> {
  var needs_pixel = List<Bool>()
  for value in graph.values {
    var found = value.node is :load(_)
    value.node.each_operand(id => found |= needs_pixel[id])
    needs_pixel.push(found)
  }

  var coordinates = List<Coordinate>()
  for access in accesses {
    for node in [access.place.column, access.place.row] {
      if graph.shape(node) is :varying
          and graph.scope(node) is not :by_pass
          and not needs_pixel[node] {
        coordinates.push_unique(Coordinate { node, slot: node, scope: graph.scope(node) })
      }
    }
  }

  coordinates
}

fn held_number(body: Body, register: Register) -> Size {
  body.carries.find_where(carry => carry.register == register) else panic("it's carried")
}

// Writes steps that name values in place of slots. A value is a node, or a node that's been spread,
// whose number is greater by the size of the graph. Numbers above those are left for `tune_sums`.
type Drafter {
  body: read Body,
  steps: List<Step> = [],
  accesses: List<Access> = [],
  is_spread: List<Bool>,
  is_inner_sum: List<Bool>,
}

fn value_count(graph: Graph) -> Size { 3 * graph.values.size }

// Returns the value that a step of this scope has to read, to get a node.
fn Drafter.operand(edit self, id: Id, scope: Scope) -> Id {
  if scope is :by_row or @body.graph.scope(id) is not :by_row { return id }
  out = id + Id(@body.graph.values.size)
  if not replace(edit @is_spread[id], true) {
    @steps.push(Step { out, action: :spread(id), scope: :by_pass })
  }

  out
}

// Returns the fuel if it's a constant. Otherwise a step spends it, and this returns 0.
fn Drafter.spend(edit self, fuel: Id, scope: Scope) -> Size {
  if @body.graph.constant_of(fuel) is some(units) { return units }
  action: Action = :spend(@operand(fuel, scope))
  @steps.push(Step { out: 0, action, scope })
  0
}

fn Drafter.action_for(edit self, id: Id) -> Action? {
  claim if are_accesses(old @accesses, @body.graph.values, id) {
    are_accesses(@accesses, @body.graph.values, id + 1)
  }

  Value { node, shape, scope, .. } = @body.graph.values[id]
  match node {
    :load(place) => return :load(@add_access(id, place, :load))
    :store(from, place) => return :store(@operand(from, scope), @add_access(id, place, :store))
    :tally(amount, place) => return :tally(@operand(amount, scope), @add_access(id, place, :tally))
    :store_if(..) => panic("a refined graph has no store under a condition")
    else => {}
  }

  if shape is :fixed or @is_inner_sum[id] { return none }
  if shape is :stepping { return :trace(id) }
  if sum_for(@body.graph, @is_inner_sum, id) is some(sum) {
    return Action.sum(sum).renamed(from => @operand(from, scope))
  }

  match node {
    :compute(operation, left, right) => {
      :compute(operation, @operand(left, scope), @operand(right, scope))
    }
    :select(condition, yes, no) => {
      Action.select(choice_for(@body.graph, condition, yes, no))
        .renamed(from => @operand(from, scope))
    }
    :running(register, operation, by) => :running(held_number(@body, register), operation, by)
    else => none
  }
}

// A comparison of ints is done as part of the choice.
fn choice_for(graph: Graph, condition: Id, yes: Id, no: Id) -> Choice {
  match graph.node(condition) {
    :compute(:lt, left, right) => Choice { comparison: :less, left, right, yes, no }
    :compute(:le, right, left) => Choice { comparison: :less, left, right, yes: no, no: yes }
    :compute(:eq, left, right) => Choice { comparison: :equal, left, right, yes, no }
    :compute(:ne, left, right) => Choice { comparison: :equal, left, right, yes: no, no: yes }
    else => Choice { comparison: :truthy, left: condition, right: condition, yes, no }
  }
}

fn Drafter.add_access(edit self, id: Id, place: Place, kind: AccessKind) -> Transfer {
  (column, row) = (@body.graph.values[place.column], @body.graph.values[place.row])
  is_level = row.scope is :fixed | :by_row
  rows: Slot? = if row.shape is :varying { place.row } else { none }
  route: Route = if column.shape is not :varying and (is_level or rows is none) {
    :strided(rows)
  } else if is_level {
    :indexed(@operand(place.column, @body.graph.scope(id)), rows)
  } else {
    :scattered(@operand(place.column, :by_pass), place.row)
  }

  @accesses.push(Access { node: id, place, route, kind, step: none })
  Transfer {
    access: @accesses.size - 1,
    route,
    has_same_columns: column.scope is :fixed | :by_column,
  }
}

// The values that are read other than by a step.
fn Schedule.results(self) -> List<Id> {
  @outcomes.filter_map(outcome => outcome.slot)
    + @handovers.map(handover => handover.next)
    + @handovers.map(handover => handover.first)
    + @coordinates.map(coordinate => coordinate.slot)
}

// Most arithmetic on addresses goes, since a strided access needs only its Reach.
fn Schedule.drop_unused_steps(edit self, graph: Graph) {
  var is_read = List.filled(value_count(graph), false)
  for id in @results() { is_read[id] = true }
  for step in reverse @steps {
    if is_read[step.out] or not step.action.makes_value() {
      step.action.each_input(id => is_read[id] = true)
    }
  }

  @steps.retain(step => is_read[step.out] or not step.action.makes_value())
  for id, value in graph.values {
    if is_read[id] and value.shape is :fixed { @constants.push((Slot(id), Id(id))) }
  }
}

fn Schedule.order_steps(edit self) {
  claim @accesses.size == (old @accesses).size
  claim every at, access in @accesses {
    access == Access { ..(old @accesses)[at], step: access.step }
  }

  @steps.sort_by(step => Int(step.scope))
  @first_by_column = @steps.count(step => step.scope is :by_row)
  @first_by_pass = @steps.count(step => step.scope is not :by_pass)
  var handing_over: Steps? = none
  for at, step in @steps {
    if step.action.transfer() is some(transfer) { @accesses[transfer.access].step = u32(at) }
    if step.scope is not :by_pass { continue }
    var is_involved =
      step.action.makes_value() and @handovers.any(handover => handover.next == step.out)
    step.action.each_input(id => is_involved |= @handovers.any(handover => handover.slot == id))
    if is_involved {
      handing_over = Steps { first: at, end: at + 1 }.including(handing_over)
    }
  }

  if not @handovers.is_empty() {
    @handing_over = handing_over else Steps { first: @first_by_pass, end: @first_by_pass }
  }
}

// If a step makes a value that's handed over, and can write it straight into the slot where the
// next pass will look, returns the carried value that has that slot.
fn Schedule.overwritten_by(self, at: Size, last_read: [Size?]) -> Id? {
  step = @steps[at]
  works_in_place = match step.action {
    :compute(operation, ..) => not operation.divides()
    :sum(_) | :select(_) => true
    else => false
  }

  if not works_in_place or step.scope is not :by_pass { return none }
  carried = (try @handovers.first_where(handover => handover.next == step.out)).slot
  if (last_read[carried] else 0) > at or @results().has(carried) { none } else { carried }
}

// No step's `out` is one of its inputs, unless it works in place.
fn Schedule.give_slots(edit self, graph: Graph) {
  // A value that's read in another scope, or after the steps, has no last read.
  var last_read: List<Size?> = List.filled(value_count(graph), none)
  for at, step in @steps { step.action.each_input(id => last_read[id] = at) }
  for step in @steps {
    if step.action.makes_value()
        and last_read[step.out] is some(at)
        and @steps[at].scope != step.scope {
      last_read[step.out] = none
    }
  }

  overwritten = List.filled_by(@steps.size, at => @overwritten_by(at, last_read))
  given_first = @constants.map(((_, id)) => id) + @handovers.map(handover => handover.slot)
  for id in given_first + @results() { last_read[id] = none }

  var slots = Slots { of_value: List.filled(value_count(graph), none) }
  for id in given_first { _ = slots.give(id) }
  for at, edit step in @steps {
    action = step.action.renamed(id => slots.of(id))
    out = if overwritten[at] is some(carried) {
      slots.of_value[step.out] = slots.of(carried)
      slots.of(carried)
    } else if action.makes_value() {
      slots.give(step.out)
    } else {
      0
    }

    step.action.each_input(id => if last_read[id] == at { slots.free.push_unique(slots.of(id)) })
    step = Step { ..step, out, action }
  }

  @slot_count = slots.count
  for edit coordinate in @coordinates { coordinate.slot = slots.of(coordinate.node) }
  for edit constant in @constants { constant.0 = slots.of(constant.1) }
  for edit outcome in @outcomes { outcome.slot = outcome.slot.map(id => slots.of(id)) }
  for edit handover in @handovers {
    handover = Handover {
      ..handover,
      first: slots.of(handover.first),
      slot: slots.of(handover.slot),
      next: slots.of(handover.next),
    }
  }
}

type Slots { of_value: List<Slot?>, free: List<Slot> = [], count: Size = 0 }

fn Slots.of(self, id: Id) -> Slot { @of_value[id] else panic("a value is made before it's read") }

fn Slots.give(edit self, id: Id) -> Slot {
  slot = @free.pop() else Slot(@count)
  @count = max(@count, slot + 1)
  @of_value[id] = slot
  slot
}
