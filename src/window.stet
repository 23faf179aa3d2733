// The geometry of a window: which bytes of a picture belong to it.

// A count of bytes or rows that fits in a routine's `int` register.
pub type Extent = Int where 0 <= it <= 0x7fff_ffff

// A rectangle of bytes in a buffer. It has `height` rows of `width` bytes. The first begins at
// `start`, and each of the others begins `stride` bytes after the one before.
pub data Frame { start: Size, width: Extent, height: Extent, stride: Extent } where width <= stride

// Whether the byte at this position in the buffer belongs to the frame.
pub spec fn Frame.covers(self, at: Int) -> Bool {
  any row in 0..@height { @row_covers(row, at) }
}

pub spec fn Frame.row_covers(self, row: Int, at: Int) -> Bool {
  0 <= at - @start - row * @stride < @width
}

// Whether a buffer is the same as before, apart from the bytes that these frames have.
pub spec fn spares(frames: [Frame], before: [u8], after: [u8]) -> Bool {
  after.size == before.size and every at in 0..after.size {
    after[at] == before[at] or any frame in frames { frame.covers(at) }
  }
}

// The frame of a whole picture whose rows have no padding. The width is in bytes.
pub fn Frame.new(width: Extent, height: Extent) -> Frame {
  Frame { start: 0, width, height, stride: width }
}

// Returns the frame of a part of this one, or none if that part isn't wholly inside it.
pub fn Frame.crop(self, column: Int, row: Int, width: Int, height: Int) -> Frame? {
  claim if result is some(part) {
    every at: Int { not part.covers(at) or @covers(at) }
  }

  if not 0 <= column <= @width or not 0 <= width <= @width - column { return none }
  if not 0 <= row <= @height or not 0 <= height <= @height - row { return none }

  // An empty part has no first byte, and the place for one may be past the end of the buffer.
  start = if width == 0 or height == 0 { @start } else { @start + row * @stride + column }
  part = Frame { start: try Size.of(start), width, height, stride: @stride }
  prove every at: Int {
    every inner in 0..height {
      not part.row_covers(inner, at) or @row_covers(row + inner, at)
    }
  }

  part
}

// Whether a buffer of this size has all of the frame's bytes.
pub fn Frame.fits(self, size: Size) -> Bool {
  claim if result {
    every at: Int { not @covers(at) or 0 <= at < size }
  }

  @width == 0 or @height == 0 or @start + (@height - 1) * @stride + @width <= size
}

// Returns the position in the buffer of `size` bytes at a column and a row, or none if any of them
// is outside the frame. This is the bounds check.
pub inline fn Frame.locate(self, column: Int, row: Int, size: Extent) -> Int? {
  claim (result is not none) == (0 <= column and column + size <= @width and 0 <= row < @height)
  claim if result is some(first) { first == @start + row * @stride + column }
  claim if result is some(first) {
    every at in first..first + size { @covers(at) }
  }

  if 0 <= column <= @width - size and 0 <= row < @height {
    @start + row * @stride + column
  } else {
    none
  }
}

// A read-only window, which borrows its picture's bytes.
pub data Source { bytes: [u8], frame: Frame }
