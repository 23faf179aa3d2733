// What the generators of routines have in common: they make choices, and write lines of code.
import ./shorthand

pub trait Chooser {
  // Returns a random number that's at least 0, and less than `count`.
  below(edit self, count: Int) -> Int
}

pub fn Chooser.one_in(edit self, count: Int) -> Bool { @below(count) == 0 }

pub fn Chooser.pick(edit self, numbers: [Int]) -> Int { numbers[@below(numbers.size)] }

pub fn Chooser.word(edit self, words: [Text]) -> Text { words[@below(words.size)] }

pub trait Writer { add_lines(edit self, lines: [Text]) }

// The code is in shorthand, so it may have several lines.
pub fn Writer.write(edit self, code: Str) { @add_lines(shorthand.lines_of(code)) }
