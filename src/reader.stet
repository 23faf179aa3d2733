// The only way for a cleared loop to load bytes. A caller has to prove that the ones it asks for
// are in the access's window, which costs nothing at run time.
import ./graph { AccessSize }
import ./operation { byte_of }
import ./reach { Area, Reach }
import ./spaces { Spaces }
import ./window { Source }

// `buffer` is the whole one that the window is in, so it has other pictures too.
pub type Reader { buffer: [u8], area: ProofOnly<Area> }

pub spec fn Reader.is_for(self, reach: Reach) -> Bool { @area == reach.area }

pub inline fn Reader.new(reach: Reach, spaces: Spaces, canvas: [u8]) -> Reader {
  from spaces, canvas

  Reader { buffer: spaces.buffer(reach.space, canvas), area: proof_only(reach.area) }
}

// This one leaves the memory and the canvas free to be written.
pub inline fn Reader.of_source(reach: Reach, sources: [Source]) -> Reader {
  from sources

  :source(number) = reach.space else panic("the access is to a source")
  Reader { buffer: sources[number].bytes, area: proof_only(reach.area) }
}

pub inline fn Reader.bytes(self, at: Int, size: Size) -> [u8] {
  proved require every byte in at..at + size { @area.covers(byte) }

  @buffer[at..][..size]
}

// Reads a number, lowest byte first.
pub inline fn Reader.number(self, at: Int, size: AccessSize) -> i32 {
  proved require every byte in at..at + size { @area.covers(byte) }

  read_bytes(@buffer, at, size)
}

// Asking the processor to fetch a byte reads nothing, so it may be outside. Work out `at` with
// wrapping operators, since a test for overflow slows a vector loop.
pub inline fn Reader.prefetch(self, at: Int) { @buffer.prefetch(at) }

pub inline fn read_bytes(buffer: [u8], at: Int, size: AccessSize) -> i32 {
  claim every k in 0..4 {
    byte_of(result, k) == if k < size { buffer[at + k] } else { 0 }
  }

  match size {
    1 => i32(buffer[at])
    2 => i32(buffer.load_le16(at))
    3 => i32(buffer.load_le16(at)) | (i32(buffer[at + 2]) << 16)
    else => i32.wrap(buffer.load_le32(at))
  }
}
