// Rewrites a simple counted loop, as its routine is loaded, in a form that's quick to check and
// run.
//
// A loop is simple if its body has no block or `return`, and writes neither its counter nor its
// limit. Its plan has a node for each value in a pass, and a node refers only to earlier ones.
import ./bytecode { Address, Instruction, Loop, Register, Space, Unit, max_registers }
import ./operation { Operation }
import ./usage { LoopUsage }

// A loop with more values than this isn't simple, since each needs 1 KB of scratch space.
pub const max_slots = 1024

// A node's position in its plan.
pub type Slot = Size

// How a value changes from pass to pass: not at all, by the same amount each time, or in any other
// way. Only varying values have to be computed by the loop.
pub type Shape = fixed | stepping | varying

// An Address in terms of slots. It's regular if neither its column nor its row is varying.
pub data Place { space: Space, column: Slot, offset: i32, row: Slot, unit: Unit, is_regular: Bool }

pub type Node =
  // A register that the body doesn't write.
  | input(Register)
  | width(Space)
  | height(Space)
  | counter(Register)
  // A register as a pass begins, if the body only adds or subtracts an unchanging register.
  | induction(Register, Operation, Register)
  // Any other register that's read before it's written, and so depends on the pass before.
  | carried(Register)
  // A register such as a total, just after the only write to it has combined it with a slot.
  | running(Register, Operation, Slot)
  | compute(Operation, Slot, Slot)
  | select(Slot, Slot, Slot)
  | load(Place)
  | store(Slot, Place)

pub data Step { slot: Slot, node: Node, shape: Shape }

// The slot whose value a live register has at the end of a pass.
pub data Outcome { register: Register, slot: Slot }

// A step that loads or stores writable bytes. `at` is its position among the steps.
pub data Access { at: Size, slot: Slot, place: Place, is_store: Bool }

pub data Plan {
  all: List<Step>,
  // What a pass has to do: the varying nodes, and the stepping ones whose values those read.
  // Arithmetic that only feeds regular addresses isn't among them.
  steps: List<Step>,
  // The fixed nodes whose values a pass reads.
  constants: List<Slot>,
  outcomes: List<Outcome>,
  // The outcomes that a carried node reads in the next pass.
  carries: List<Outcome>,
  // The positions of the steps that read or make those.
  carrying: List<Size>,
  accesses: List<Access>,
  fuel_per_pass: Size,
}

// Returns none if the loop isn't simple.
pub fn plan_loop(code: [Instruction], counted: Loop, usage: LoopUsage) -> Plan? {
  body = code[counted.body..counted.end]
  var planner = Planner { counter: counted.counter }
  for instruction in body {
    match instruction {
      :compute(to, ..)
          | :move(to, _)
          | :select(to, ..)
          | :load(to, _)
          | :width(to, _)
          | :height(to, _) => {
        planner.writes[to] = if planner.writes[to] is :not_at_all {
          :once(instruction)
        } else {
          :often
        }
      }
      :store(..) => {}
      :begin_for(_) | :end_for(_) | :jump(_) | :jump_unless(..) | :finish(..) => return none
    }
  }

  if planner.is_written(counted.counter) or planner.is_written(counted.limit) { return none }
  for instruction in body {
    planner.translate(instruction)
    if planner.all.size > max_slots { return none }
  }

  planner.finish(usage, body.size + 1)
}

type Writes = not_at_all | once(Instruction) | often

type Planner {
  counter: Register,
  writes: [Writes; max_registers] = [:not_at_all; max_registers],
  // The slot that each register's value is in, at this point in the body.
  slots: [Slot?; max_registers] = [none; max_registers],
  all: List<Step> = [],
}

fn Planner.is_written(self, register: Register) -> Bool { @writes[register] is not :not_at_all }

fn Planner.translate(edit self, instruction: Instruction) {
  match instruction {
    :compute(to, operation, left, right) => {
      @slots[to] = if @slots[to] is none
          and @induction(to) is none
          and @update(to) is some((_, by)) {
        @add(:running(to, operation, @read(by)))
      } else {
        @add(:compute(operation, @read(left), @read(right)))
      }
    }
    :move(to, from) => @slots[to] = @read(from)
    :select(to, condition, yes, no) => {
      @slots[to] = @add(:select(@read(condition), @read(yes), @read(no)))
    }
    :load(to, address) => @slots[to] = @add(:load(@place(address)))
    :store(from, address) => _ = @add(:store(@read(from), @place(address)))
    :width(to, space) => @slots[to] = @add(:width(space))
    :height(to, space) => @slots[to] = @add(:height(space))
    :begin_for(_) | :end_for(_) | :jump(_) | :jump_unless(..) | :finish(..) => {
      panic("a simple loop has no blocks")
    }
  }
}

// If the only write to a register combines it with another, returns the operation and that other.
fn Planner.update(self, register: Register) -> (Operation, Register)? {
  :once(:compute(_, operation, left, right)) = @writes[register] else return none
  if left == register and right != register { return (operation, right) }
  if left != register and right == register and operation is :add { return (operation, left) }
  none
}

fn Planner.induction(self, register: Register) -> Node? {
  (operation, by) = try @update(register)
  if operation is not (:add | :sub) or by == @counter or @is_written(by) { return none }
  :induction(register, operation, by)
}

fn Planner.read(edit self, register: Register) -> Slot {
  if @slots[register] is some(slot) { return slot }
  slot = @add(
    if register == @counter {
      :counter(register)
    } else if @is_written(register) {
      @induction(register) else :carried(register)
    } else {
      :input(register)
    }
  )

  @slots[register] = slot
  slot
}

fn Planner.place(edit self, address: Address) -> Place {
  column = @read(address.column)
  row = @read(address.row)
  is_regular = @shape(column) is not :varying and @shape(row) is not :varying
  Place {
    space: address.space,
    column,
    offset: address.offset,
    row,
    unit: address.unit,
    is_regular,
  }
}

fn Planner.shape(self, slot: Slot) -> Shape { @all[slot].shape }

fn Planner.add(edit self, node: Node) -> Slot {
  shape: Shape = match node {
    :input(_) | :width(_) | :height(_) => :fixed
    :counter(_) | :induction(..) => :stepping
    :carried(_) | :running(..) | :load(_) | :store(..) => :varying
    :compute(operation, left, right) => result_shape(operation, @shape(left), @shape(right))
    :select(condition, yes, no) => {
      if [condition, yes, no].all(slot => @shape(slot) is :fixed) { :fixed } else { :varying }
    }
  }

  slot = @all.size
  @all.push(Step { slot, node, shape })
  slot
}

// These hold even when the arithmetic wraps, since a step is taken modulo 2^32 too.
pub table result_shape(operation: Operation, left: Shape, right: Shape) -> Shape {
  _            | :fixed    | :fixed    => :fixed
  _            | :varying  | _         => :varying
  _            | _         | :varying  => :varying
  :add or :sub | _         | _         => :stepping
  :mul or :shl | :stepping | :fixed    => :stepping
  :mul         | :fixed    | :stepping => :stepping
  _            | _         | _         => :varying
}

fn Planner.finish(self, usage: LoopUsage, fuel_per_pass: Size) -> Plan {
  var outcomes = List<Outcome>()
  for register, latest in @slots {
    if latest is some(slot) and @is_written(u8(register)) and usage.live_at_end.has(u8(register)) {
      outcomes.push(Outcome { register: u8(register), slot })
    }
  }

  carries = outcomes.filter(outcome => @all.any(step => step.node == :carried(outcome.register)))
  var is_read = List.filled(@all.size, false)
  for carry in carries { is_read[carry.slot] = true }
  for step in @all {
    if step.shape is not :varying { continue }
    for slot in values_read(step.node) { is_read[slot] = true }
  }

  steps =
    @all.filter(step => step.shape is :varying or (step.shape is :stepping and is_read[step.slot]))
  var carrying = List<Size>(), accesses = List<Access>()
  for at, Step { slot, node, .. } in steps {
    if node is :carried(_) or carries.any(carry => carry.slot == slot) { carrying.push(at) }
    if node is :load(place) | :store(_, place) and place.space is not :source(_) {
      accesses.push(Access { at, slot, place, is_store: node is :store(..) })
    }
  }

  Plan {
    all: @all,
    steps,
    constants: @all
      .filter(step => step.shape is :fixed and is_read[step.slot])
      .map(step => step.slot),
    outcomes,
    carries,
    carrying,
    accesses,
    fuel_per_pass,
  }
}

fn values_read(node: Node) -> List<Slot> {
  match node {
    :input(_) | :width(_) | :height(_) | :counter(_) | :induction(..) | :carried(_) => []
    :running(_, _, by) => [by]
    :compute(_, left, right) => [left, right]
    :select(condition, yes, no) => [condition, yes, no]
    :load(place) => if place.is_regular { [] } else { [place.column, place.row] }
    :store(from, place) => if place.is_regular { [from] } else { [from, place.column, place.row] }
  }
}
