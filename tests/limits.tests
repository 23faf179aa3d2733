// The host's limit on a routine's length.
import sim
import ../pixelbox { Frame, LoopCounts, Output, Rejected, Routine, load }
import ./shorthand { bytecode }

const nest = "for y, 0, 9; for x, 0, 9; store8 x, out[x, y]; end; end;"

// This repeats the nest's 20 bytes, which is far quicker than assembling each copy.
fn nests(copies: Size) -> List<u8> {
  var bytes = bytecode("target out; int x y; {nest}")
  code = bytes.split_off(bytes.size - 20)
  bytes.store_le32(bytes.size - 4, u32(5 * copies))
  bytes + code.repeat(copies)
}

// Bytecode that ends with its count of instructions.
fn declaring(count: u32) -> List<u8> {
  var bytes = bytecode("")
  bytes.store_le32(bytes.size - 4, count)
  bytes
}

fn refusal(attempt: fn() -> Routine fails Rejected) -> Text? {
  _ = attempt() catch rejected { return "{rejected}" }
  none
}

fn output_of(routine: Routine) -> Output {
  var canvas = List<u8>()
  routine.run([], edit canvas, [], 1_000_000)
}

test "ten megabytes of loops are refused, though the host names no limit" {
  bytes = nests(500_000)
  expect refusal(() => load(bytes, 0))
    == "the routine was refused: it has 2500000 instructions, which is over max_instructions"
}

test "the limit is 10,000 instructions, unless the host names another" {
  longest = bytecode("int n; {"add n, n, 1;".repeat(9999)} return n")
  expect output_of(load(longest, 0)) is Output { value: some(:int(9999)), fuel_used: 10_000, .. }

  longer = bytecode("int n; {"add n, n, 1;".repeat(10_000)} return n")
  expect refusal(() => load(longer, 0))
    == "the routine was refused: it has 10001 instructions, which is over max_instructions"

  expect output_of(load(longer, 0, max_instructions: 10_001)).value == :int(10_000)
}

test "a routine runs the same, whatever limit it was loaded under" {
  for routine in [load(nests(2000), 0), load(nests(2000), 0, max_instructions: 1_000_000)] {
    var canvas = List.filled(81, u8(255))
    output = routine.run([], edit canvas, [Frame(9, 9)], 1_000_000)
    expect canvas == List.filled_by(81, at => u8(at % 9))
    expect output.fuel_used == 362_000
    expect output.loops == LoopCounts { checked: 2000, chained: 0, batched: 18_000 }
  }
}

test "data isn't counted, and too much memory is reported before too many instructions" {
  size = 1_048_576
  var bytes = bytecode("memory {size}; data 7; int v; load8 v, memory[{size - 1}]; return v")
  bytes.store_le32(10, u32(size))
  bytes.replace_range(14, 14, List.filled(size - 1, u8(1)))

  expect output_of(load(bytes, size, max_instructions: 2)).value == :int(7)
  expect refusal(() => load(bytes, size, max_instructions: 1))
    == "the routine was refused: it has 2 instructions, which is over max_instructions"

  expect refusal(() => load(bytes, size - 1, max_instructions: 1))
    == "the routine was refused: it asks for 1048576 bytes of memory, which is over max_memory"
}

test "bytecode that ends at its count is only cut short if the count is allowed" {
  expect load(declaring(4_294_967_295), 0) fails Rejected {
    problem: :too_many_instructions(4_294_967_295),
    instruction: none,
  }

  expect load(declaring(10_000), 0) fails Rejected { problem: :truncated, instruction: 0 }
}

test "a limit of 0 allows only a routine with no instructions" {
  output = output_of(load(bytecode(""), 0, max_instructions: 0))
  expect output.value is none and output.fuel_used == 0

  bytes = bytecode("return 1")
  expect refusal(() => load(bytes, 0, max_instructions: 0))
    == "the routine was refused: it has 1 instruction, which is over max_instructions"
}

test "each else and end counts" {
  bytes = bytecode("if true; else; end")
  expect load(bytes, 0, max_instructions: 3) succeeds
  expect load(bytes, 0, max_instructions: 2) fails Rejected {
    problem: :too_many_instructions(3),
    ..,
  }
}

test "the declared count decides, whatever follows it" (count: u32, limit: Size, rest: List<u8>) {
  bytes = declaring(count) + rest
  is_too_long = load(bytes, 0, limit) fails Rejected { problem: :too_many_instructions(_), .. }
  expect is_too_long == (count > limit)
}

test "a long routine takes no more memory to refuse than a short one" {
  (short, long) = (nests(1), nests(20_000))
  expect sim.bytes_allocated(() => {
    _ = load(long, 0, max_instructions: 99_999) catch _ {}
  })
    == sim.bytes_allocated(() => {
      _ = load(short, 0, max_instructions: 4) catch _ {}
    })
}
