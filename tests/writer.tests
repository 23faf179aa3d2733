// What the generators of routines have in common: they make choices, and write lines of code.
import random { Rng }
import ./shorthand

pub trait Chooser {
  // Returns a random number that's at least 0, and less than `count`.
  below(edit self, count: Int) -> Int
}

pub Rng is Chooser {
  fn below(edit self, count: Int) -> Int { @below(count) }  // This calls Rng's own method.
}

pub fn Chooser.one_in(edit self, count: Int) -> Bool { @below(count) == 0 }

pub fn Chooser.pick(edit self, numbers: [Int]) -> Int { numbers[@below(numbers.size)] }

pub fn Chooser.word(edit self, words: [Text]) -> Text { words[@below(words.size)] }

const edge_numbers: List<Int> = [
  0, 1, 1, 2, 3, 4, 7, 8, 31, 32, 255, 256, -1, -2, -9, 65_537, 0x4000_0000, 0x7fff_ffff,
  -0x8000_0000,
]

// Returns an int that's small, or at the edge of a shift, a byte or a register.
pub fn Chooser.number(edit self) -> Int { @pick(edge_numbers) }

pub trait Writer { add_lines(edit self, lines: [Text]) }

// The code is in shorthand, so it may have several lines.
pub fn Writer.write(edit self, code: Str) { @add_lines(shorthand.lines_of(code)) }
