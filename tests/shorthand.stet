// Tests and measurements write a routine in shorthand, which is assembly where a semicolon also
// ends a line. This isn't a .tests file, so that programs can import it too.
import ../assembler { Assembly }
import ../pixelbox { Routine }

pub fn assemble(code: Str) -> Assembly { assembler.assemble(longhand(code)) }

pub fn bytecode(code: Str) -> List<u8> { assemble(code).bytes }

pub fn load(code: Str, max_memory: Size = 1024) -> Routine {
  pixelbox.load(bytecode(code), max_memory)
}

// Returns the lines that aren't blank, without the spaces around them.
pub fn lines_of(code: Str) -> List<Text> {
  longhand(code).lines().filter(line => not line.is_blank()).map(line => copy line.trim())
}

// Joins a piece of code for each number from 0 up to `count`.
pub fn series(count: Size, piece: fn(Size) -> Text) -> Text {
  List.filled_by(count, piece).join(";")
}

fn longhand(code: Str) -> Text { code.replace(";", "\n") }
