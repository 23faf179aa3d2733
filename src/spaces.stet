// All the bytes that a run can reach, and checked access to them.
//
// The canvas, which holds the targets' bytes, is passed beside a Spaces, since a record can't hold
// a mutable borrow.
import ./bytecode { Address, Header, Registers, Space, Unit, WritableAddress }
import ./window { Extent, Frame, Source }

pub data Spaces { memory: List<u8>, memory_frame: Frame, sources: [Source], targets: [Frame] }

// Each run gets a new memory, so nothing passes from one picture to the next.
pub fn Spaces.new(header: Header, sources: [Source], targets: [Frame]) -> Spaces {
  from sources, targets

  var memory = List.filled(header.memory_size, u8(0))
  memory[..header.data.size].copy_from(header.data)
  Spaces { memory, memory_frame: Frame(header.memory_size, 1), sources, targets }
}

pub inline fn Spaces.frame(self, space: Space) -> Frame {
  match space {
    :memory => @memory_frame
    :source(number) => @sources[number].frame
    :target(number) => @targets[number]
  }
}

// Returns the whole buffer that a space's frame is in.
pub inline fn Spaces.buffer(self, space: Space, canvas: [u8]) -> [u8] {
  match space {
    :memory => @memory[..]
    :source(number) => @sources[number].bytes
    :target(_) => canvas
  }
}

// Returns none if the address is outside its space.
pub inline fn Spaces.load(self, canvas: [u8], address: Address, registers: Registers) -> i32? {
  at = try @locate(address, registers)
  read_unit(@buffer(address.space, canvas), at, address.unit)
}

// Returns false, and writes nothing, if the address is outside its space.
pub inline fn Spaces.store(
  edit self,
  edit canvas: [u8],
  address: WritableAddress,
  registers: Registers,
  value: i32,
) -> Bool {
  at = @locate(address, registers) else return false
  edit buffer = if address.space is :memory { @memory[..] } else { canvas }
  write_unit(edit buffer, at, address.unit, value)
  true
}

inline fn Spaces.locate(self, address: Address, registers: Registers) -> Int? {
  column = Int(registers[address.column]) + address.offset
  @frame(address.space).locate(column, registers[address.row], address.unit.size)
}

pub inline fn read_unit(buffer: [u8], at: Int, unit: Unit) -> i32 {
  match unit {
    :byte => i32(buffer[at])
    :half => i32(buffer.load_le16(at))
    :word => i32.wrap(buffer.load_le32(at))
  }
}

pub inline fn write_unit(edit buffer: [u8], at: Int, unit: Unit, value: i32) {
  match unit {
    :byte => buffer[at] = u8.wrap(value)
    :half => buffer.store_le16(at, u16.wrap(value))
    :word => buffer.store_le32(at, u32.wrap(value))
  }
}
