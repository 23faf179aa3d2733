// Turns a routine's text into bytecode. FORMAT.md describes both.

pub module

import ./src/bytecode { Opcode, Register, Space }
import ./src/operation { Operation, Type, Value }

must only panic explicitly

// `lines` has the line of each instruction, so that a refusal or a fault can be traced to the text.
pub data Assembly { bytes: List<u8>, lines: List<Size> }

// Lines are numbered from 1.
pub data SyntaxError { line: Size, message: Text }

SyntaxError is Shown {
  fn text(self) -> Text { "line {@line}: {@message}" }
}

pub fn assemble(text: Str) -> Assembly fails SyntaxError {
  var assembler = Assembler {}, lines = List<Size>()
  for index, line in text.lines() {
    (statement, _) = line.cut('#')
    spaced = statement.replace(",", " , ").replace("[", " ").replace("]", " ")
    all_words = spaced.words().list()
    var words = Words { rest: all_words }
    if words.is_empty() { continue }
    {
      keyword = words.next()
      if not assembler.declare(keyword, edit words) {
        assembler.add_instruction(keyword, edit words)
        lines.push(index + 1)
      }

      if not words.is_empty() { fail Mistake { message: "{words.next()} wasn't expected" } }
    } catch mistake {
      fail SyntaxError { line: index + 1, message: mistake.message }
    }
  }

  count = u32.of(lines.size)
    else fail SyntaxError { line: 1, message: "there are too many instructions" }

  Assembly { bytes: assembler.finish(count), lines }
}

data Mistake { message: Text }

// What's left of a line. Its commas are kept, since one tells a row of -1 from an offset.
type Words { rest: [Str] }

fn Words.is_empty(self) -> Bool { @rest.all(word => word == ",") }

fn Words.next(edit self) -> Str fails Mistake {
  at = @rest.find_where(word => word != ",") else fail Mistake { message: "the line ends too soon" }
  word = @rest[at]
  @rest = @rest[at + 1..]
  word
}

// Reads what an address adds to its column, if a sign comes before the next comma.
fn Words.offset(edit self) -> Int fails Mistake {
  if @rest.first()?.get(0) is not some('+' | '-') { return 0 }
  signed = @next()
  digits = if signed.size > 1 { signed.last_bytes(signed.size - 1) } else { @next() }
  if signed.starts_with("+") {
    parse_up_to(digits, 0x7fff_ffff)
  } else {
    -parse_up_to(digits, 0x8000_0000)
  }
}

fn parse_up_to(word: Str, high: Int) -> Int fails Mistake {
  claim if succeeds { 0 <= result <= high }

  if parse_int(word) is some(number) and 0 <= number <= high { return number }
  fail Mistake { message: "{word} isn't a number from 0 to {high}" }
}

fn parse_int(word: Str) -> Int? {
  if word.strip_prefix("0x") is some(digits) { digits.parse_digits(16) } else { word.to_int() }
}

// An int above the signed range stands for its 32 bits, which suits a mask or a color.
fn parse_literal(word: Str) -> Value? {
  if word is "true" | "false" { return :bool(word == "true") }
  if word.has('.') { return :float(try word.to_f32()) }
  number = try parse_int(word)
  if -0x8000_0000 <= number <= 0xffff_ffff { :int(i32.wrap(number)) } else { none }
}

type Meaning = register(Register) | space(Space)

type Assembler {
  names: Map<Text, Meaning> = Map.of_pairs([("memory", Meaning.space(:memory))]),
  literals: Map<(Type, i32), Register> = Map(),
  sources: u8 = 0,
  targets: u8 = 0,
  memory_size: u32 = 0,
  data: List<u8> = [],
  registers: List<Value> = [],
  parameter_count: Size = 0,
  code: List<u8> = [],
}

// Returns false if the keyword doesn't begin a declaration.
fn Assembler.declare(edit self, keyword: Str, edit words: Words) -> Bool fails Mistake {
  match keyword {
    "source" | "target" => while not words.is_empty() {
      edit count = if keyword == "source" { @sources } else { @targets }
      number = count
      count = count.checked_add(1) else fail Mistake { message: "there are too many windows" }
      @define(
        words.next(),
        :space(if keyword == "source" { :source(number) } else { :target(number) }),
      )
    }
    "memory" => @memory_size = u32(parse_up_to(words.next(), 0x7fff_ffff))
    "data" => while not words.is_empty() {
      @data.push(u8(parse_up_to(words.next(), 255)))
      if @data.size > @memory_size {
        fail Mistake { message: "the data doesn't fit in the memory" }
      }
    }
    "param" => {
      if @parameter_count < @registers.size {
        fail Mistake { message: "parameters have to come before other registers" }
      }

      kind = Type.from_name(words.next()) else fail Mistake { message: "a parameter needs a type" }
      @declare_registers(kind, edit words)
      @parameter_count = @registers.size
    }
    else => @declare_registers(Type.from_name(keyword) else return false, edit words)
  }

  true
}

fn Assembler.declare_registers(edit self, kind: Type, edit words: Words) fails Mistake {
  while not words.is_empty() {
    @define(words.next(), :register(@add_register(Value.of(kind, 0))))
  }
}

fn Assembler.define(edit self, name: Str, meaning: Meaning) fails Mistake {
  is_word = name.bytes.all(byte => byte.is_letter() or byte.is_digit() or byte == '_')
  if not is_word or parse_literal(name) is not none {
    fail Mistake { message: "{name} can't be a name" }
  }

  if @names.has(name) { fail Mistake { message: "{name} is already declared" } }
  @names[name] = meaning
}

fn Assembler.add_register(edit self, initial: Value) -> Register fails Mistake {
  register = u8.of(@registers.size)
    else fail Mistake { message: "there are over {bytecode.max_registers} registers and literals" }

  @registers.push(initial)
  register
}

type Operand = written | read | space | address

table operands(opcode: Opcode) -> List<Operand> {
  :move                                => [:written, :read]
  :select                              => [:written, :read, :read, :read]
  :load8 or :load16 or :load32         => [:written, :address]
  :store8 or :store16 or :store32      => [:read, :address]
  :width or :height                    => [:written, :space]
  :begin_for                           => [:written, :read, :read]
  :begin_while or :begin_if or :finish => [:read]
  :begin_else or :end                  => []
}

fn opcode_and_operands(mnemonic: Str) -> (u8, List<Operand>)? {
  if Operation.from_name(mnemonic) is some(operation) {
    code = u8(bytecode.first_operation + Int(operation))
    return (code, if operation.is_unary { [:written, :read] } else { [:written, :read, :read] })
  }

  opcode = try Opcode.all.first_where(opcode => opcode.mnemonic == mnemonic)
  (u8(Int(opcode)), operands(opcode))
}

fn Assembler.add_instruction(edit self, mnemonic: Str, edit words: Words) fails Mistake {
  (code, expected) = opcode_and_operands(mnemonic)
    else fail Mistake { message: "{mnemonic} isn't an instruction" }

  @code.push(code)
  for operand in expected {
    match operand {
      :written => @code.push(@named_register(words.next()))
      :read => @code.push(@register_or_literal(words.next()))
      :space => _ = @add_space(words.next())
      :address => @add_address(edit words)
    }
  }
}

fn Assembler.named_register(self, name: Str) -> Register fails Mistake {
  some(:register(register)) = @names.get(name)
    else fail Mistake { message: "{name} isn't a register" }

  register
}

fn Assembler.register_or_literal(edit self, word: Str) -> Register fails Mistake {
  value = parse_literal(word) else return @named_register(word)
  key = (value.kind(), value.bits())
  register = @literals.get(key) else @add_register(value)
  @literals[key] = register
  register
}

fn Assembler.add_space(edit self, name: Str) -> Space fails Mistake {
  some(:space(space)) = @names.get(name)
    else fail Mistake { message: "{name} isn't a window or the memory" }

  @code.extend(match space {
    :memory => [u8(0), 0]
    :source(number) => [1, number]
    :target(number) => [2, number]
  })

  space
}

fn Assembler.add_address(edit self, edit words: Words) fails Mistake {
  space = @add_space(words.next())
  @code.push(@register_or_literal(words.next()))
  @code.put_le32(u32.wrap(words.offset()))
  row = if space is :memory and words.is_empty() { "0" } else { words.next() }
  @code.push(@register_or_literal(row))
}

fn Assembler.finish(self, instruction_count: u32) -> List<u8> {
  var bytes = concat([bytecode.magic, [@sources, @targets]])
  bytes.put_le32(@memory_size)
  bytes.put_le32(u32.of(@data.size) else panic("the data fitted in the memory"))
  bytes.extend(@data)
  for count in [@registers.size, @parameter_count] {
    bytes.put_le16(u16.of(count) else panic("there are at most 256 registers"))
  }

  for value in @registers {
    bytes.push(u8(Int(value.kind())))
    bytes.put_le32(u32.wrap(value.bits()))
  }

  bytes.put_le32(instruction_count)
  bytes + @code
}
