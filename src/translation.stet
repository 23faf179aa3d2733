// Turns the body of a simple counted loop into a graph.
//
// A loop is simple if its body has no block or `return`, and writes neither its counter nor its
// limit.
import ./bytecode { Address, Instruction, Program, Register, max_registers }
import ./graph { Graph, Id, Node, Place }
import ./usage { Usage }

// A loop that makes more values than this in a pass isn't simple. That bounds its scratch space.
const max_values = 1024

// A live register that a loop writes, with its value as the loop begins and as each pass ends.
pub data Carry { register: Register, first: Id, last: Id }

// `fuel` is what a pass uses.
pub data Body { graph: Graph, carries: List<Carry>, fuel: Id }

// Returns none if the loop isn't simple.
pub fn translate(program: Program, usage: Usage, number: Size) -> Body? {
  var translator = Translator { program, usage, graph: Graph() }
  var carries = translator.begin_loop(number) catch _ { return none }
  counted = program.loops[number]
  fuel = translator.block(counted.body, counted.end + 1) catch _ { return none }
  for edit carry in carries { carry.last = translator.read(carry.register) }
  Body { graph: take translator.graph, carries, fuel }
}

type NotSimple {}

type Translator {
  program: read Program,
  usage: read Usage,
  graph: Graph,
  // Each register's value at this point, or none if it's still as the loop found it.
  registers: [Id?; max_registers] = [none; max_registers],
  values_made: Size = 0,
}

fn Translator.read(edit self, register: Register) -> Id {
  if @registers[register] is some(id) { return id }
  @graph.add(
    if @usage.constants[register] is some(number) { :constant(number) } else { :input(register) }
  )
}

// Sets the registers as they are when any pass begins. The carries' `last` is left to the caller.
fn Translator.begin_loop(edit self, number: Size) -> List<Carry> fails NotSimple {
  counted = @program.loops[number]
  usage = @usage.by_loop[number]
  if usage.written.has(counted.counter) or usage.written.has(counted.limit) { fail NotSimple {} }
  @registers[counted.counter] = @graph.compute(:add, @read(counted.start), @graph.add(:column))

  var carries = List<Carry>()
  for register in usage.written.list() {
    if usage.live_at_end.has(register) {
      first = @read(register)
      carries.push(Carry { register, first, last: first })
      @registers[register] = @graph.add(:carried(register))
    }
  }

  carries
}

// Translates the instructions from `first` up to `end`, and returns the fuel that they use. The
// last one may be the `end` of their block.
fn Translator.block(edit self, first: Size, end: Size) -> Id fails NotSimple {
  for at in first..end {
    instruction = @program.code[at]
    if at == end - 1 and instruction is :end_for(_) { break }
    @instruction(instruction)
  }

  @graph.constant(i32.of(end - first) else fail NotSimple {})
}

fn Translator.instruction(edit self, instruction: Instruction) fails NotSimple {
  match instruction {
    :compute(to, operation, left, right) => {
      @registers[to] = @make(:compute(operation, @read(left), @read(right)))
    }
    :move(to, from) => @registers[to] = @read(from)
    :select(to, condition, yes, no) => {
      @registers[to] = @make(:select(@read(condition), @read(yes), @read(no)))
    }
    :load(to, address) => @registers[to] = @make(:load(@place(address)))
    :store(from, address) => _ = @make(:store(@read(from), @place(address)))
    :width(to, space) => @registers[to] = @make(:width(space))
    :height(to, space) => @registers[to] = @make(:height(space))
    :begin_for(_) | :end_for(_) | :jump(_) | :jump_unless(..) | :finish(..) => fail NotSimple {}
  }
}

fn Translator.make(edit self, node: Node) -> Id fails NotSimple {
  if @values_made == max_values { fail NotSimple {} }
  @values_made += 1
  @graph.add(node)
}

fn Translator.place(edit self, address: Address) -> Place {
  Place {
    space: address.space,
    column: @read(address.column),
    offset: address.offset,
    row: @read(address.row),
    size: address.unit.size,
  }
}
