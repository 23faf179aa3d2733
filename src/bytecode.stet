// A routine's instructions, in the form that the machine runs. FORMAT.md says what they do.
import ./operation { Operation, Type, Value }
import ./window { Extent }

pub const magic = "PXB1"
pub const max_registers = 256

// An Operation's opcode is this plus its position.
pub const first_operation = 64

// The other instructions. The order of the cases gives their opcodes.
pub table Opcode | mnemonic: Str = name {
  move
  select
  load8
  load16
  load32
  store8
  store16
  store32
  width
  height
  begin_for      | "for"
  begin_while    | "while"
  begin_if       | "if"
  begin_else     | "else"
  end
  finish         | "return"
}

pub type Register = u8
pub type Registers = [i32; max_registers]

pub type Space = memory | source(u8) | target(u8)

Space is Shown {
  fn text(self) -> Text {
    match self {
      :memory => "the memory"
      :source(number) => "source {number}"
      :target(number) => "target {number}"
    }
  }
}

// How much is loaded or stored.
pub table Unit | size: Extent {
  byte         | 1
  half         | 2
  word         | 4
}

pub data Address { space: Space, column: Register, offset: i32, row: Register, unit: Unit }

pub type WritableAddress = Address where it.space is not :source(_)

// The counter and the limit of a `for`. Its body is the instructions from `body` up to its `end`.
pub data Loop { counter: Register, start: Register, limit: Register, body: Size, end: Size }
  where body > 0

// The number of the `for` itself.
pub fn Loop.instruction(self) -> Size { @body - 1 }

// Where a case writes a register, that comes first. Blocks have become jumps, but each instruction
// keeps its number. A `for` and its `end` give their position in the program's `loops`.
pub type Instruction =
  | compute(Register, Operation, Register, Register)
  | move(Register, Register)
  | select(Register, Register, Register, Register)
  | load(Register, Address)
  | store(Register, WritableAddress)
  | width(Register, Space)
  | height(Register, Space)
  | begin_for(Size)
  | end_for(Size)
  | jump(Size)
  | jump_unless(Register, Size)
  | finish(Register, Type)

// What a routine needs from its host, and how it starts.
pub data Header {
  sources: u8,
  targets: u8,
  memory_size: Extent,
  data: List<u8>,
  parameters: List<Type>,
  registers: Registers,
} where data.size <= memory_size and parameters.size <= max_registers

pub spec fn Header.declares(self, space: Space) -> Bool {
  match space {
    :memory => true
    :source(number) => number < @sources
    :target(number) => number < @targets
  }
}

// Whether there's one value for each parameter, of its type.
pub spec fn Header.accepts(self, values: [Value]) -> Bool {
  values.size == @parameters.size and every at, value in values { value.kind() == @parameters[at] }
}

pub type Program {
  pub readonly header: Header,
  pub readonly code: List<Instruction>,
  pub readonly loops: List<Loop>,
}
  claim is_well_formed(@header, @code, @loops)

pub fn Program.new(
  take header: Header,
  take code: List<Instruction>,
  take loops: List<Loop>,
) -> Program {
  proved require is_well_formed(header, code, loops)

  Program { header, code, loops }
}

// The instruction has to be a load or a store.
pub fn Program.address(self, instruction: Size) -> Address {
  match @code.get(instruction) {
    some(:load(_, address)) => address
    some(:store(_, address)) => address
    else => panic("the instruction is an access")
  }
}

// Whether every space, loop and jump is in range, and each loop is where its `for` and `end` are.
pub spec fn is_well_formed(header: Header, code: [Instruction], loops: [Loop]) -> Bool {
  (every at, instruction in code { is_in_range(instruction, at, header, code.size, loops) })
    and every number, counted in loops { has_loop(code, number, counted) }
}

// `size` is the number of instructions, and a jump there ends the run.
pub spec fn is_in_range(
  instruction: Instruction,
  at: Int,
  header: Header,
  size: Int,
  loops: [Loop],
) -> Bool {
  match instruction {
    :load(_, address) => header.declares(address.space)
    :store(_, address) => header.declares(address.space)
    :width(_, space) | :height(_, space) => header.declares(space)
    :begin_for(number) => number < loops.size and loops[number].body == at + 1
    :end_for(number) => number < loops.size and loops[number].end == at
    :jump(target) => target <= size
    :jump_unless(_, target) => at + 1 < target <= size
    :compute(..) | :move(..) | :select(..) | :finish(..) => true
  }
}

pub spec fn has_loop(code: [Instruction], number: Size, counted: Loop) -> Bool {
  1 <= counted.body <= counted.end < code.size
    and code[counted.body - 1] == :begin_for(number)
    and code[counted.end] == :end_for(number)
}
