// Bytecode with one source, one target and 16 bytes of memory. Register 0 is an int parameter, 1
// is the int 7, 2 is a float and 3 is a bool.
fn routine(instructions: [List<u8>]) -> List<u8> {
  var bytes = concat(["PXB1", [1, 1], [16, 0, 0, 0], [2, 0, 0, 0, 8, 9], [4, 0, 1, 0]])
  bytes.extend([0, 0, 0, 0, 0, 0, 7, 0, 0, 0, 1, 0, 0, 0, 0, 2, 1, 0, 0, 0])
  bytes.put_le32(u32(instructions.size))
  bytes + instructions.flatten()
}

fn sample() -> List<u8> {
  routine([
    [10, 0, 0, 1],                               // for
    [2, 1, 1, 0, 0, 0xff, 0xff, 0xff, 0xff, 1],  // load8
    [12, 3],                                     // if
    [64, 0, 0, 1],                               // add
    [13],                                        // else
    [88, 2, 1],                                  // to_float
    [14],
    [14],
    [11, 3],  // while
    [14],
    [15, 2],  // return
  ])
}

test "a routine, worked by hand" {
  program = decode(sample(), 16)
  (header, code, loops) = (program.header, program.code, program.loops)
  expect header.data == [8, 9] and header.parameters == [:int]
  expect header.registers[..4] == [0, 7, 0, 1]
  expect loops == [Loop { counter: 0, start: 0, limit: 1, body: 1, end: 7 }]
  expect code == [
    :begin_for(0),
    :load(1, Address { space: :source(0), column: 0, offset: -1, row: 1, unit: :byte }),
    :jump_unless(3, 5),
    :compute(0, :add, 0, 1),
    :jump(7),
    :compute(2, :to_float, 1, 1),
    :jump(7),
    :end_for(0),
    :jump_unless(3, 10),
    :jump(8),
    :finish(2, :float),
  ]
}

fn problem_in(bytes: [u8]) -> Problem? {
  _ = decode(bytes, 16) catch rejected { return rejected.problem }
  none
}

fn problem_with(instruction: [u8]) -> Problem? { problem_in(routine([copy instruction])) }

test problem_with {
  [16]                           => :unknown_opcode(16)
  [93]                           => :unknown_opcode(93)
  [0, 0, 4]                      => :unknown_register(4)
  [0, 0, 2]                      => :wrong_type(2, :float)
  [64, 0, 0, 3]                  => :wrong_type(3, :bool)
  [79, 0, 0, 0]                  => :wrong_type(0, :int)
  [1, 0, 0, 0, 0]                => :wrong_type(0, :int)
  [10, 2, 0, 0]                  => :wrong_type(2, :float)
  [2, 2, 0, 0, 0, 0, 0, 0, 0, 0] => :wrong_type(2, :float)
  [4, 2, 0, 0, 0, 0, 0, 0, 0, 0] => none
  [4, 3, 0, 0, 0, 0, 0, 0, 0, 0] => :wrong_type(3, :bool)
  [4, 0, 0, 0, 2, 0, 0, 0, 0, 0] => :wrong_type(2, :float)
  [5, 0, 1, 0, 0, 0, 0, 0, 0, 0] => :read_only(0)
  [5, 0, 2, 0, 0, 0, 0, 0, 0, 0] => none
  [8, 0, 0, 1]                   => :unknown_space
  [8, 0, 1, 1]                   => :unknown_space
  [8, 0, 2, 1]                   => :unknown_space
  [8, 0, 3, 0]                   => :unknown_space
  [12, 3]                        => :unmatched_block
  [13]                           => :unmatched_block
  [14]                           => :unmatched_block
  [15, 0, 0]                     => :trailing_bytes
}

test "an else belongs to an if, and a refusal says where" {
  expect decode(routine([[11, 3], [13], [14]]), 16) fails Rejected {
    problem: :unmatched_block,
    instruction: 1,
  }

  expect decode(routine([[12, 3], [13], [13], [14]]), 16) fails Rejected {
    problem: :unmatched_block,
    instruction: 2,
  }
}

fn problem_with_byte(at: Size, value: u8) -> Problem? {
  var bytes = routine([])
  bytes[at] = value
  problem_in(bytes)
}

test problem_with_byte {
  3, '2'  => :not_a_routine
  6, 17   => :too_much_memory(17)
  6, 1    => :bad_header  // The data doesn't fit.
  9, 128  => :bad_header  // The memory is too large for an int to address.
  13, 255 => :truncated   // The data would be 4 GB.
  17, 1   => :bad_header  // There are 260 registers.
  18, 5   => :bad_header  // There are more parameters than registers.
  20, 3   => :bad_header  // There's no such type.
  36, 2   => :bad_header  // A bool is 2.
  43, 255 => :too_many_instructions(0xff00_0000)
}

test "four billion instructions that are allowed, but missing, are cut short" {
  var bytes = routine([])
  bytes[43] = 255
  expect decode(bytes, 16, 1 << 32) fails Rejected { problem: :truncated, instruction: 0 }
}

test "a routine that's cut short anywhere is refused" {
  for size in 4..sample().size { expect problem_in(sample()[..size]) == :truncated }
}
