// Turns a loop's graph into the steps that compute it, and gives each value a slot. A slot is used
// again once its value has been read for the last time, so that they all stay in the nearest cache.
import ./bytecode { Register, Space }
import ./graph { AccessSize, Graph, Id, Place }
import ./lanes { Slot }
import ./operation { Operation }
import ./translation { Body }

// Where the passes of an access go, beyond what its Reach says.
pub type Route =
  | strided
  // The slots have each pass's column and row.
  | scattered(Slot, Slot)

// `access` is a position in the schedule's `accesses`.
pub data Transfer { access: Size, space: Space, size: AccessSize, route: Route }

pub type Action =
  // A stepping node.
  | trace(Id)
  | compute(Operation, Slot, Slot)
  | select(Slot, Slot, Slot)
  // Updates one of the schedule's `held` values.
  | running(Size, Operation, Slot)
  | load(Transfer)
  | store(Slot, Transfer)
  // Adds a slot to the fuel that's been used.
  | spend(Slot)

// `out` means nothing if the action makes no value.
pub data Step { out: Slot, action: Action }

// `step` is a position among the steps, or none for a load whose value isn't used.
pub data Access { place: Place, is_strided: Bool, is_store: Bool, step: Size? }

// A value that one pass leaves in `next`, and the pass after it finds in `slot`. Between them it's
// one of the schedule's `held` values.
pub data Handover { held: Size, slot: Slot, next: Slot }

// The steps from `first` up to `end`.
pub data Steps { first: Size, end: Size } where first <= end

pub fn Steps.including(self, other: Steps?) -> Steps {
  so_far = other else return self
  Steps { first: min(@first, so_far.first), end: max(@end, so_far.end) }
}

// The value of a live register after the last pass. It has a slot if it's varying.
pub data Outcome { register: Register, node: Id, slot: Slot? }

pub data Schedule {
  slot_count: Size,
  // The slots that hold fixed nodes.
  constants: List<(Slot, Id)>,
  steps: List<Step>,
  accesses: List<Access>,
  // The first value of each register that goes from pass to pass.
  held: List<Id>,
  handovers: List<Handover>,
  // The steps that read or make the values which are handed over.
  handing_over: Steps?,
  outcomes: List<Outcome>,
  // What each pass uses, apart from any `spend`.
  fuel_per_pass: Size,
}

fn Action.renamed(self, f: fn(Slot) -> Slot) -> Action {
  match self {
    :trace(_) => self
    :compute(operation, left, right) => :compute(operation, f(left), f(right))
    :select(condition, yes, no) => :select(f(condition), f(yes), f(no))
    :running(held, operation, by) => :running(held, operation, f(by))
    :load(transfer) => :load(transfer.renamed(f))
    :store(from, transfer) => :store(f(from), transfer.renamed(f))
    :spend(fuel) => :spend(f(fuel))
  }
}

fn Transfer.renamed(self, f: fn(Slot) -> Slot) -> Transfer {
  route: Route = match @route {
    :strided => :strided
    :scattered(columns, rows) => :scattered(f(columns), f(rows))
  }

  Transfer { ..self, route }
}

fn Action.each_input(self, f: fn(Slot)) {
  _ = @renamed(slot => {
    f(slot)
    slot
  })
}

fn Action.makes_value(self) -> Bool { self is not (:store(..) | :spend(_)) }

// Until slots are given out, a step names nodes in their place.
pub fn Schedule.new(body: Body) -> Schedule {
  graph = body.graph
  var schedule = Schedule {
    slot_count: 0,
    constants: [],
    steps: [],
    accesses: [],
    held: body.carries.map(carry => carry.first),
    handovers: [],
    handing_over: none,
    outcomes: body.carries.map(carry => {
      slot = if graph.shape(carry.last) is :varying { carry.last } else { none }
      Outcome { register: carry.register, node: carry.last, slot }
    }),
    fuel_per_pass: graph.constant_of(body.fuel) else 0,
  }

  for id, value in graph.values {
    if value.node is :carried(register) {
      held = held_number(body, register)
      schedule.handovers.push(Handover { held, slot: id, next: body.carries[held].last })
    } else if schedule.action_for(body, id) is some(action) {
      schedule.steps.push(Step { out: id, action })
    }
  }

  if graph.constant_of(body.fuel) is none {
    schedule.steps.push(Step { out: 0, action: :spend(body.fuel) })
  }

  schedule.drop_unused_steps(graph)
  schedule.find_positions()
  schedule.give_slots(graph)
  schedule
}

fn held_number(body: Body, register: Register) -> Size {
  body.carries.find_where(carry => carry.register == register) else panic("it's carried")
}

fn Schedule.action_for(edit self, body: Body, id: Id) -> Action? {
  graph = body.graph
  if graph.shape(id) is :fixed { return none }
  if graph.shape(id) is :stepping { return :trace(id) }
  match graph.node(id) {
    :compute(operation, left, right) => :compute(operation, left, right)
    :select(condition, yes, no) => :select(condition, yes, no)
    :running(register, operation, by) => :running(held_number(body, register), operation, by)
    :load(place) => :load(@add_access(graph, place, is_store: false))
    :store(from, place) => :store(from, @add_access(graph, place, is_store: true))
    else => none
  }
}

fn Schedule.add_access(edit self, graph: Graph, place: Place, is_store: Bool) -> Transfer {
  is_strided = graph.shape(place.column) is not :varying and graph.shape(place.row) is not :varying
  route: Route = if is_strided { :strided } else { :scattered(place.column, place.row) }
  @accesses.push(Access { place, is_strided, is_store, step: none })
  Transfer { access: @accesses.size - 1, space: place.space, size: place.size, route }
}

// The nodes that are read once the steps of a pass are over.
fn Schedule.results(self) -> List<Id> {
  @outcomes.filter_map(outcome => outcome.slot) + @handovers.map(handover => handover.next)
}

// Most arithmetic on addresses goes, since a strided access needs only its Reach.
fn Schedule.drop_unused_steps(edit self, graph: Graph) {
  var is_read = graph.values.map(_ => false)
  for id in @results() { is_read[id] = true }
  for step in reverse @steps {
    if is_read[step.out] or not step.action.makes_value() {
      step.action.each_input(id => is_read[id] = true)
    }
  }

  @steps.retain(step => is_read[step.out] or not step.action.makes_value())
  for id, value in graph.values {
    if is_read[id] and value.shape is :fixed { @constants.push((id, id)) }
  }
}

fn Schedule.find_positions(edit self) {
  var handing_over: Steps? = none
  for at, step in @steps {
    if step.action is :load(transfer) | :store(_, transfer) { @accesses[transfer.access].step = at }
    var is_involved =
      step.action.makes_value() and @handovers.any(handover => handover.next == step.out)
    step.action.each_input(id => is_involved |= @handovers.any(handover => handover.slot == id))
    if is_involved {
      handing_over = Steps { first: at, end: at + 1 }.including(handing_over)
    }
  }

  if not @handovers.is_empty() { @handing_over = handing_over else Steps { first: 0, end: 0 } }
}

// No step's `out` is one of its inputs.
fn Schedule.give_slots(edit self, graph: Graph) {
  // A node that outlives the steps has no last read.
  var last_read: List<Size?> = graph.values.map(_ => none)
  for at, step in @steps { step.action.each_input(id => last_read[id] = at) }
  given_first = @constants.map(((_, id)) => id) + @handovers.map(handover => handover.slot)
  for id in given_first + @results() { last_read[id] = none }

  var slots = Slots { of_node: graph.values.map(_ => none) }
  for id in given_first { _ = slots.give(id) }
  for at, edit step in @steps {
    action = step.action.renamed(id => slots.of(id))
    out = if action.makes_value() { slots.give(step.out) } else { 0 }
    step.action.each_input(id => if last_read[id] == at { slots.free.push_unique(slots.of(id)) })
    step = Step { out, action }
  }

  @slot_count = slots.count
  for edit constant in @constants { constant.0 = slots.of(constant.1) }
  for edit outcome in @outcomes { outcome.slot = outcome.slot.map(id => slots.of(id)) }
  for edit handover in @handovers {
    handover = Handover { ..handover, slot: slots.of(handover.slot), next: slots.of(handover.next) }
  }
}

type Slots { of_node: List<Slot?>, free: List<Slot> = [], count: Size = 0 }

fn Slots.of(self, id: Id) -> Slot { @of_node[id] else panic("a value is made before it's read") }

fn Slots.give(edit self, id: Id) -> Slot {
  slot = @free.pop() else @count
  @count = max(@count, slot + 1)
  @of_node[id] = slot
  slot
}
