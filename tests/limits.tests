// The host's limit on a routine's length.
import ../assembler
import ../pixelbox { Rejected, Routine }

const nest = "for y, 0, 9; for x, 0, 9; store8 x, out[x, y]; end; end;"

fn bytecode(text: Str) -> List<u8> { assembler.assemble(text.replace(";", "\n")).bytes }

// This repeats the nest's 20 bytes, which is far quicker than assembling each copy.
fn nests(copies: Size) -> List<u8> {
  var bytes = bytecode("target out; int x y; {nest}")
  code = bytes.split_off(bytes.size - 20)
  bytes.store_le32(bytes.size - 4, u32(5 * copies))
  bytes + code.repeat(copies)
}

fn refusal(load: fn() -> Routine fails Rejected) -> Text? {
  _ = load() catch rejected { return "{rejected}" }
  none
}

test "ten megabytes of loops are refused, though the host names no limit" {
  bytes = nests(500_000)
  expect refusal(() => pixelbox.load(bytes, 0))
    == "the routine was refused: it has 2500000 instructions, which is over max_instructions"
}
