// All the bytes that a run can reach, and checked access to them.
//
// The canvas, which holds the targets' bytes, is passed beside a Spaces, since a record can't hold
// a mutable borrow.
import ./bytecode { Address, Header, Registers, Space, Unit, WritableAddress }
import ./operation { byte_of }
import ./window { Extent, Frame, Source }

pub data Spaces { memory: List<u8>, memory_frame: Frame, sources: [Source], targets: [Frame] }

// Whether the run has the spaces that a routine declares, and each is inside its buffer.
pub spec fn Spaces.suits(self, header: Header, canvas_size: Size) -> Bool {
  @sources.size == header.sources
    and @targets.size == header.targets
    and @memory_frame.fits(@memory.size)
    and (every source in @sources { source.frame.fits(source.bytes.size) })
    and every frame in @targets { frame.fits(canvas_size) }
}

// Each run gets a new memory, so nothing passes from one picture to the next.
pub fn Spaces.new(header: Header, sources: [Source], targets: [Frame]) -> Spaces {
  from sources, targets
  claim result.memory_frame == Frame(header.memory_size, 1)
    and result.memory.size == header.memory_size
  claim every at, byte in result.memory { byte == (header.data.get(at) else 0) }
  claim never panics

  var memory = List.filled(header.memory_size, u8(0))
  memory[..header.data.size].copy_from(header.data)
  Spaces { memory, memory_frame: Frame(header.memory_size, 1), sources, targets }
}

pub fn Spaces.empty() -> Spaces {
  Spaces { memory: [], memory_frame: Frame(0, 1), sources: [], targets: [] }
}

pub inline fn Spaces.has(self, space: Space) -> Bool {
  match space {
    :memory => true
    :source(number) => number < @sources.size
    :target(number) => number < @targets.size
  }
}

// Whether the run has a space, and its buffer has all of its frame.
pub spec fn Spaces.holds(self, space: Space, canvas_size: Size) -> Bool {
  match space {
    :memory => @memory_frame.fits(@memory.size)
    :source(number) =>
      number < @sources.size and @sources[number].frame.fits(@sources[number].bytes.size)
    :target(number) => number < @targets.size and @targets[number].fits(canvas_size)
  }
}

pub inline fn Spaces.frame(self, space: Space) -> Frame {
  require @has(space)
  claim @window(space) == result

  match space {
    :memory => @memory_frame
    :source(number) => @sources[number].frame
    :target(number) => @targets[number]
  }
}

// The frame that a space names, or none if the run has no such space.
pub spec fn Spaces.window(self, space: Space) -> Frame? {
  match space {
    :memory => @memory_frame
    :source(number) => if number < @sources.size { @sources[number].frame } else { none }
    :target(number) => @targets.get(number)
  }
}

// Returns the whole buffer that a space's frame is in.
pub inline fn Spaces.buffer(self, space: Space, canvas: [u8]) -> [u8] {
  match space {
    :memory => @memory[..]
    :source(number) => @sources[number].bytes
    :target(_) => canvas
  }
}

// Returns none if the address is outside its space.
pub inline fn Spaces.load(self, canvas: [u8], address: Address, registers: Registers) -> i32? {
  proved require @holds(address.space, canvas.size)
  claim never panics
  spec frame = @frame(address.space)
  spec first =
    frame.start + registers[address.row] * frame.stride + registers[address.column] + address.offset
  claim (result is not none) == @allows(address, registers)
  claim if result is some(value) {
    value == read_unit(@buffer(address.space, canvas), first, address.unit)
      and every byte in first..first + address.unit.size { frame.covers(byte) }
  }

  at = try @locate(address, registers)
  read_unit(@buffer(address.space, canvas), at, address.unit)
}

// Returns false, and writes nothing, if the address is outside its space.
pub inline fn Spaces.store(
  edit self,
  edit canvas: [u8],
  address: WritableAddress,
  registers: Registers,
  value: i32,
) -> Bool {
  proved require @holds(address.space, canvas.size)
  claim never panics
  claim result == (old self).allows(address, registers)
  claim if not result { canvas == old canvas and @memory == old @memory }
  claim every at in 0..canvas.size {
    canvas[at] == (old canvas)[at]
      or (address.space is :target(number) and @targets[number].covers(at))
  }

  at = @locate(address, registers) else return false
  edit buffer = if address.space is :memory { @memory[..] } else { canvas }
  write_unit(edit buffer, at, address.unit, value)
  true
}

// FORMAT.md's rule for an access, in exact arithmetic.
pub spec fn Spaces.allows(self, address: Address, registers: Registers) -> Bool {
  frame = @frame(address.space)
  column = registers[address.column] + address.offset
  0 <= column
    and column + address.unit.size <= frame.width
    and 0 <= registers[address.row] < frame.height
}

inline fn Spaces.locate(self, address: Address, registers: Registers) -> Int? {
  column = Int(registers[address.column]) + address.offset
  @frame(address.space).locate(column, registers[address.row], address.unit.size)
}

inline fn read_unit(buffer: [u8], at: Int, unit: Unit) -> i32 {
  claim every k in 0..4 {
    byte_of(result, k) == if k < unit.size { buffer[at + k] } else { 0 }
  }

  match unit {
    :byte => i32(buffer[at])
    :half => i32(buffer.load_le16(at))
    :word => i32.wrap(buffer.load_le32(at))
  }
}

inline fn write_unit(edit buffer: [u8], at: Int, unit: Unit, value: i32) {
  claim every k in 0..unit.size { buffer[at + k] == byte_of(value, k) }

  match unit {
    :byte => buffer[at] = u8.wrap(value)
    :half => buffer.store_le16(at, u16.wrap(value))
    :word => buffer.store_le32(at, u32.wrap(value))
  }
}
