// Makes up routines that only have to get past the decoder: any instruction on any registers, in
// blocks of any kind. Most soon fault, but every loop in them is planned when they're loaded.
import random { Rng }
import ./cases { Case }
import ./tangles
import ./writer { Chooser, Writer }

const ints: List<Text> = ["a", "b", "c", "d", "i", "j", "n", "x"]

const int_operations: List<Text> = [
  "add", "add", "add", "sub", "sub", "mul", "mul", "div", "rem", "min", "max", "bit_and", "bit_or",
  "bit_xor", "shl", "shr", "ushr",
]

const numbers: List<Text> = [
  "0", "0", "1", "1", "2", "3", "4", "8", "16", "255", "-1", "-4", "2147483647", "-2147483648",
]

pub fn generate(seed: u32) -> Case {
  var writer = WildWriter { rng: random.new(seed) }
  for _ in 0..3 { writer.counted_loop(0) }
  Case { ..tangles.generate(seed, 5), lines: writer.lines, fuel: 20_000 }
}

type WildWriter { rng: Rng, lines: List<Text> = [] }

WildWriter is Chooser, Writer {
  fn below(edit self, count: Int) -> Int { @rng.below(count) }
  fn add_lines(edit self, lines: [Text]) { @lines.extend(lines) }
}

// A few registers get most of the writes, so that some loops keep their counters and limits.
fn WildWriter.written(edit self) -> Text {
  @word(ints[..if @rng.chance(0.95) { 4 } else { ints.size }])
}

fn WildWriter.operand(edit self) -> Text {
  @word(if @rng.chance(0.4) { numbers[..] } else { ints[..] })
}

fn WildWriter.counted_loop(edit self, depth: Size) {
  counter = if @rng.chance(0.9) { copy ["j", "i", "u", "v"][min(depth, 3)] } else { @word(ints) }
  (start, limit) = match @rng.below(if depth < 2 { 6 } else { 3 }) {
    0 | 1 => (@word(["0", "-1", "2"]), @word(["0", "2", "3"]))
    2 => {
      start = @operand()
      @write("add y, {start}, {@rng.below(4)}")
      (start, "y")
    }
    3 => (@operand(), @operand())
    else => ("0", @word(["9", "20", "n"]))
  }

  @write("for {counter}, {start}, {limit}")
  @statements(depth + 1)
  @write("end")
}

fn WildWriter.statements(edit self, depth: Size) {
  for _ in 0..@rng.below(if depth < 3 { 9 } else { 4 }) { @statement(depth) }
}

fn WildWriter.statement(edit self, depth: Size) {
  bool = @word(["p", "q"])
  match @rng.below(if depth < 5 { 100 } else { 80 }) {
    0..=34 => @write("{@word(int_operations)} {@written()}, {@operand()}, {@operand()}")
    35..=46 => @write("load{@word(["8", "8", "16", "32"])} {@written()}, {@address("photo")}")
    47..=58 if depth > 1 or @rng.chance(0.3) => {
      @write("store{@word(["8", "8", "16", "32"])} {@operand()}, {@address("out")}")
    }
    59..=64 => @write("{@word(["eq", "ne", "lt", "le"])} {bool}, {@operand()}, {@operand()}")
    65..=72 => @write(@word([
      "select {@written()}, {bool}, {@operand()}, {@operand()}",
      "{@word(["both", "either"])} {bool}, p, {@word(["q", "true", "false"])}",
      "negate {bool}, p",
      "to_float f, {@operand()}",
      "{@word(["fadd", "fmul", "fdiv"])} f, f, {@word(["g", "0.5"])}",
      "to_int {@written()}, f",
      "{@word(["width", "height"])} {@written()}, {@word(["photo", "out", "memory"])}",
    ]))
    79 if @rng.chance(0.2) => @write("return {@operand()}")
    80..=89 => @counted_loop(depth)
    90..=99 => {
      is_while = @rng.chance(0.05)
      @write("{if is_while { "while" } else { "if" }} {@word([bool, bool, "true", "false"])}")
      @statements(depth + 1)
      if not is_while and @rng.chance(0.5) {
        @write("else")
        @statements(depth + 1)
      }

      @write("end")
    }
    else => @write("move {@written()}, {@operand()}")
  }
}

fn WildWriter.address(edit self, usual: Str) -> Text {
  space = @word([usual, usual, "out", "other", "memory"])
  offset = @word(["+ 0", "+ 0", "+ 1", "+ 1", "+ 2", "+ 3", "- 1", "+ 2147483647", "- 2147483648"])
  "{space}[{@word(["i", "i", "x", @operand()])} {offset}, {@word(["0", "0", "j", @operand()])}]"
}
