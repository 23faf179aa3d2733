// Reads bytecode, and refuses any that's malformed or mistyped.
import ./bytecode {
  Address, Header, Instruction, Loop, Opcode, Program, Register, Space, Unit, is_well_formed,
}
import ./operation { Operation, Type }
import ./window { Extent }

must only panic explicitly

pub const default_max_instructions = 10_000

pub type Problem =
  | not_a_routine
  | truncated
  | trailing_bytes
  | bad_header
  | too_much_memory(u32)
  | too_many_instructions(u32)
  | unknown_opcode(u8)
  | unknown_register(u8)
  | unknown_space
  | wrong_type(Register, Type)
  | read_only(u8)
  | unmatched_block

Problem is Shown {
  fn text(self) -> Text {
    match self {
      :not_a_routine => "it doesn't begin with {bytecode.magic}"
      :truncated => "it's cut short"
      :trailing_bytes => "there's more after the last instruction"
      :bad_header => "the header has an impossible count, type or value"
      :too_much_memory(size) => "it asks for {size} bytes of memory, which is over max_memory"
      :too_many_instructions(count) => {
        noun = if count == 1 { "instruction" } else { "instructions" }
        "it has {count} {noun}, which is over max_instructions"
      }
      :unknown_opcode(code) => "there's no opcode {code}"
      :unknown_register(register) => "there's no register {register}"
      :unknown_space => "it names a space that the header doesn't declare"
      :wrong_type(register, found) => "register {register} is of type {found}, which won't do here"
      :read_only(source) => "it stores to source {source}, which is read-only"
      :unmatched_block => "a block isn't opened or closed properly"
    }
  }
}

// `instruction` is none for a problem before the first instruction or after the last.
pub data Rejected { problem: Problem, instruction: Size? }

Rejected is Shown {
  fn text(self) -> Text {
    if @instruction is some(number) {
      "the routine was refused at instruction {number}: {@problem}"
    } else {
      "the routine was refused: {@problem}"
    }
  }
}

// How many instructions the bytecode says that it has, by FORMAT.md's table.
pub spec fn declared_count(bytes: [u8]) -> u32? {
  data_size = try bytes.le32(10)
  register_count = try bytes.le16(14 + data_size)
  bytes.le32(18 + data_size + 5 * register_count)
}

pub fn decode(
  bytes: [u8],
  max_memory: Size,
  max_instructions: Size = default_max_instructions,
) -> Program fails Rejected {
  claim if succeeds { result.header.memory_size <= max_memory }
  claim if succeeds {
    declared_count(bytes) is some(count) and result.code.size == count and count <= max_instructions
  }

  claim if fails Rejected { problem: :too_many_instructions(count), instruction } {
    declared_count(bytes) == count and count > max_instructions and instruction is none
  }

  var decoder = Decoder { rest: bytes }
  header = decoder.header(max_memory) catch problem { fail Rejected { problem, instruction: none } }
  count = decoder.word() catch problem { fail Rejected { problem, instruction: none } }
  if count > max_instructions {
    fail Rejected { problem: :too_many_instructions(count), instruction: none }
  }

  for number in 0..Int(count) {
    // An open block's first instruction is a placeholder, so the code is well formed throughout.
    invariant is_sound(header, decoder.code, decoder.loops, decoder.open_blocks)

    instruction = decoder.instruction(header) catch problem {
      fail Rejected { problem, instruction: number }
    }

    decoder.code.push(instruction)
  }

  if decoder.open_blocks.last() is some(block) {
    fail Rejected { problem: :unmatched_block, instruction: block.at }
  }

  if not decoder.rest.is_empty() {
    fail Rejected { problem: :trailing_bytes, instruction: none }
  }

  Program(header, take decoder.code, take decoder.loops)
}

// A block whose `end` hasn't been read yet. The instruction at `at` is completed when it is.
type Block { at: Size, kind: BlockKind }

type BlockKind =
  | for_loop(Register, Register, Register)
  | while_loop(Register)
  | if_branch(Register)
  | else_branch

const unfinished = Instruction.jump(0)

type Decoder {
  rest: [u8],
  types: List<Type> = [],
  code: List<Instruction> = [],
  loops: List<Loop> = [],
  open_blocks: List<Block> = [],
}

// Whether the code so far is well formed, and each open block still has its `unfinished`.
spec fn is_sound(header: Header, code: [Instruction], loops: [Loop], blocks: [Block]) -> Bool {
  is_well_formed(header, code, loops)
    and (every block in blocks { block.at < code.size and code[block.at] == unfinished })
    and every j in 0..blocks.size {
      every i in 0..j { blocks[i].at < blocks[j].at }
    }
}

fn Decoder.header(edit self, max_memory: Size) -> Header fails Problem {
  @rest = @rest.strip_prefix(bytecode.magic) else fail :not_a_routine
  sources = @byte()
  targets = @byte()
  memory_wanted = @word()
  memory_size = Extent.of(memory_wanted) else fail :bad_header
  if memory_size > max_memory { fail :too_much_memory(memory_wanted) }
  data = @bytes(@word())
  if data.size > memory_size { fail :bad_header }

  register_count = @bytes(2).load_le16(0)
  parameter_count = @bytes(2).load_le16(0)
  if not parameter_count <= register_count <= bytecode.max_registers { fail :bad_header }
  var registers = [i32(0); bytecode.max_registers], parameters = List<Type>()
  for register in 0..Int(register_count) {
    kind = Type.all.get(@byte()) else fail :bad_header
    bits = @word()
    if kind is :bool and bits > 1 { fail :bad_header }
    registers[register] = i32.wrap(bits)
    @types.push(kind)
    if register < parameter_count { parameters.push(kind) }
  }

  Header { sources, targets, memory_size, data, parameters, registers }
}

fn Decoder.instruction(edit self, header: Header) -> Instruction fails Problem {
  proved require is_sound(header, @code, @loops, @open_blocks)
  claim if succeeds { is_sound(header, @code + [result], @loops, @open_blocks) }

  code = @byte()
  if Operation.all.get(Int(code) - bytecode.first_operation) is some(operation) {
    to = @register(operation.result)
    left = @register(operation.operand)
    right = if operation.is_unary { left } else { @register(operation.operand) }
    return :compute(to, operation, left, right)
  }

  opcode = Opcode.all.get(code) else fail :unknown_opcode(code)
  match opcode {
    :move => {
      (to, kind) = @any_register()
      :move(to, @register(kind))
    }
    :select => {
      (to, kind) = @any_register()
      :select(to, @register(:bool), @register(kind), @register(kind))
    }
    :load8 => @load(header, :byte)
    :load16 => @load(header, :half)
    :load32 => @load(header, :word)
    :store8 => @store(header, :byte)
    :store16 => @store(header, :half)
    :store32 => @store(header, :word)
    :width => :width(@register(:int), @space(header))
    :height => :height(@register(:int), @space(header))
    :begin_for => @open(:for_loop(@register(:int), @register(:int), @register(:int)))
    :begin_while => @open(:while_loop(@register(:bool)))
    :begin_if => @open(:if_branch(@register(:bool)))
    :begin_else => {
      if @open_blocks.last()?.kind is not some(:if_branch(_)) { fail :unmatched_block }
      _ = @close()
      @open(:else_branch)
    }
    :end => @close()
    :finish => {
      (from, kind) = @any_register()
      :finish(from, kind)
    }
  }
}

fn Decoder.open(edit self, kind: BlockKind) -> Instruction {
  @open_blocks.push(Block { at: @code.size, kind })
  unfinished
}

// Completes the instruction that opened the innermost block, and returns the one that closes it.
fn Decoder.close(edit self) -> Instruction fails Problem {
  Block { at, kind } = @open_blocks.pop() else fail :unmatched_block
  end = @code.size
  if at >= end { panic("an open block's instruction has been added") }
  (opening, closing): (Instruction, Instruction) = match kind {
    :for_loop(counter, start, limit) => {
      number = @loops.size
      @loops.push(Loop { counter, start, limit, body: at + 1, end })
      (:begin_for(number), :end_for(number))
    }
    :while_loop(condition) => (:jump_unless(condition, end + 1), :jump(at))
    :if_branch(condition) => (:jump_unless(condition, end + 1), :jump(end + 1))
    :else_branch => (:jump(end + 1), :jump(end + 1))
  }

  @code[at] = opening
  closing
}

fn Decoder.load(edit self, header: Header, unit: Unit) -> Instruction fails Problem {
  :load(@data_register(unit), @address(header, unit))
}

fn Decoder.store(edit self, header: Header, unit: Unit) -> Instruction fails Problem {
  from = @data_register(unit)
  address = @address(header, unit)
  if address.space is :source(number) { fail :read_only(number) }
  :store(from, address)
}

// Reads the register that's loaded or stored. A bool won't do, since it may only hold 0 or 1.
fn Decoder.data_register(edit self, unit: Unit) -> Register fails Problem {
  (register, kind) = @any_register()
  if kind is :int or (kind is :float and unit is :word) { return register }
  fail :wrong_type(register, kind)
}

fn Decoder.address(edit self, header: Header, unit: Unit) -> Address fails Problem {
  claim if succeeds { header.declares(result.space) }

  Address {
    space: @space(header),
    column: @register(:int),
    offset: i32.wrap(@word()),
    row: @register(:int),
    unit,
  }
}

fn Decoder.space(edit self, header: Header) -> Space fails Problem {
  claim if succeeds { header.declares(result) }

  match (@byte(), @byte()) {
    (0, 0) => :memory
    (1, number) if number < header.sources => :source(number)
    (2, number) if number < header.targets => :target(number)
    else => fail :unknown_space
  }
}

fn Decoder.register(edit self, expected: Type) -> Register fails Problem {
  (register, kind) = @any_register()
  if kind != expected { fail :wrong_type(register, kind) }
  register
}

fn Decoder.any_register(edit self) -> (Register, Type) fails Problem {
  register = @byte()
  (register, @types.get(register) else fail :unknown_register(register))
}

fn Decoder.byte(edit self) -> u8 fails Problem { @bytes(1)[0] }

fn Decoder.word(edit self) -> u32 fails Problem { @bytes(4).load_le32(0) }

fn Decoder.bytes(edit self, count: Size) -> [u8] fails Problem {
  claim if succeeds { result.size == count }

  if count > @rest.size { fail :truncated }
  front = @rest[..count]
  @rest = @rest[count..]
  front
}
