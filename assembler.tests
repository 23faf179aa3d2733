import ./src/decoder

test "a routine, worked by hand" {
  assembly = assemble("""
    source photo  # A comment.
    memory 2
    data 0x10
    param int x

    load8 x, photo[x - 1, 7]
    store16 7, memory[x]
    """)

  expect assembly.lines == [6, 7]
  expect assembly.bytes == concat([
    "PXB1",
    [1, 0],
    [2, 0, 0, 0],
    [1, 0, 0, 0, 16],
    [3, 0, 1, 0],
    [0, 0, 0, 0, 0],
    [0, 7, 0, 0, 0],
    [0, 0, 0, 0, 0],
    [2, 0, 0, 0],
    [2, 0, 1, 0, 0, 0xff, 0xff, 0xff, 0xff, 1],
    [6, 1, 0, 0, 0, 0, 0, 0, 0, 2],
  ])
}

test "every operation is decoded as itself" {
  operation = each(Operation.all)
  rest = if operation.is_unary { "a" } else { "a, a" }
  text = "{operation.result} to\n{operation.operand} a\n{operation.name} to, {rest}"
  expect decoder.decode(assemble(text).bytes, 0).code == [:compute(0, operation, 1, 1)]
}

// Returns none if the assembler refuses the address.
fn address_of(text: Str) -> (Int, Int, Int)? {
  bytes = assemble("source photo\nint x\nload8 x, {text}").bytes catch _ { return none }
  program = decoder.decode(bytes, 0)
  [:load(_, address)] = program.code else panic("there's just the load")
  registers = program.header.registers
  (registers[address.column], address.offset, registers[address.row])
}

test "an offset whose sign touches its digits isn't taken for a row" {
  expect address_of("memory[5 -1]") == (5, -1, 0)
}

test "an address means the same however it's spaced" {
  (space, column) = (each("memory", "photo"), each(5, -5))
  (offset_text, offset) = each(("", 0), (" +_3", 3), (" -_3", -3), (" -_0x10", -16))
  (row_text, row) = each(("", 0), ("_,_2", 2), ("_,_-2", -2), ("_,_+2", 2))
  gap = each("", " ", "\t ")
  found = address_of("{space}_[_{column}{offset_text}{row_text}_]".replace("_", gap))
  if space == "photo" and row_text == "" {
    expect found is none
  } else {
    expect found == (column, offset, row)
  }
}

test parse_literal {
  "-4"          => :int(-4)
  "0xff000000"  => :int(-0x100_0000)
  "4294967296"  => none
  "-2147483649" => none
  "false"       => :bool(false)
  "x"           => none
}

expect parse_literal("0.5") == :float(0.5)

fn complaint(text: Str) -> Text {
  _ = assemble(text) catch error { return "{error}" }
  ""
}

test complaint {
  "\njump"                         => "line 2: jump isn't an instruction"
  "move 1, 2"                      => "line 1: 1 isn't a register"
  "int x\nadd x, x"                => "line 2: the line ends too soon"
  "end 1"                          => "line 1: 1 wasn't expected"
  "int x x"                        => "line 1: x is already declared"
  "int x = 5"                      => "line 1: = can't be a name"
  "bool true"                      => "line 1: true can't be a name"
  "int x\nwidth x, x"              => "line 2: x isn't a window or the memory"
  "source s\nint x\nload8 x, s[x]" => "line 3: the line ends too soon"
  "int x\nparam int y"             => "line 2: parameters have to come before other registers"
  "memory 1\ndata 256"             => "line 2: 256 isn't a number from 0 to 255"
  "memory 1\ndata 1 2"             => "line 2: the data doesn't fit in the memory"
}

test "the format's limits on registers and windows" {
  names = List.filled_by(256, i => "r{i}").join(" ")
  expect decoder.decode(assemble("param int {names}").bytes, 0).header.parameters.size == 256
  expect complaint("int {names}\nreturn 1") == "line 2: there are over 256 registers and literals"
  expect complaint("source {names}") == "line 1: there are too many windows"
}
