// Checks each sample routine against its description, and that its inner loop is a fast one.
import random
import ../assembler
import ../pixelbox { Fault, Frame, LoopCounts, Source, Value }
import ./calls { Call }

const samples = embed "../routines/"

// An RGBA photo that's wider than two batches.
const width = 600
const height = 4

fn photo() -> List<u8> {
  var rng = random.new(7)
  rng.bytes(4 * width * height)
}

fn run(name: Str, target: Frame, arguments: [Value] = []) -> (List<u8>, LoopCounts) {
  (_, text) = samples.first_where(sample => sample.0 == name) else panic("there's no such sample")
  routine = pixelbox.load(assembler.assemble(text.utf8_lossy()).bytes, 256)
  var canvas = List.filled(target.width * target.height, u8(0))
  pixels = photo()
  source = Source { bytes: pixels, frame: Frame(4 * width, height) }
  output = routine.run([source], edit canvas, [target], 1_000_000, arguments)
  (canvas, output.loops)
}

fn channel(pixels: [u8], x: Int, y: Int, number: Int) -> Int {
  pixels[4 * (y * width + x) + number]
}

test "halve averages each square of four pixels" {
  pixels = photo()
  (made, loops) = run("halve.pxa", Frame(4 * 300, 2))
  expect loops == LoopCounts { checked: 1, batched: 2 }
  for at, byte in made {
    (x, y) = (at / 4 % 300 * 2, at / 1200 * 2)
    total = [0, 1, 2, 3].sum(corner => channel(pixels, x + corner % 2, y + corner / 2, at % 4))
    expect byte == (total + 2) / 4
  }
}

test "resize takes the nearest pixel" {
  pixels = photo()
  (made, loops) = run("resize.pxa", Frame(4 * 270, 3))
  expect loops == LoopCounts { checked: 1, batched: 3 }
  for at, byte in made {
    expect byte == channel(pixels, at / 4 % 270 * width / 270, at / 1080 * height / 3, at % 4)
  }
}

test "gray weighs the three colors" {
  pixels = photo()
  (made, loops) = run("gray.pxa", Frame(width, height))
  expect loops == LoopCounts { checked: 1, batched: height }
  expect made == pixels.chunks(4)
    .map(rgb => u8((77 * Int(rgb[0]) + 150 * Int(rgb[1]) + 29 * Int(rgb[2])) / 256))
}

test "lighten follows a square root" {
  (made, loops) = run("lighten.pxa", Frame(4 * width, height))
  expect loops == LoopCounts { checked: 1, batched: 1 + height }
  expect made == photo().map(level => u8((255 * Int(level)).isqrt()))
}

test "dither keeps each row's brightness" {
  (made, loops) = run("dither.pxa", Frame(4 * width, height))
  expect loops == LoopCounts { checked: 1, chained: height }
  expect made.all(level => level is 0 | 255)
  pixels = photo()
  for y in 0..height {
    brightness = pixels.chunk(y, 4 * width).sum(level => Int(level))
    expect (made.chunk(y, 4 * width).sum(level => Int(level)) - brightness).abs() < 128
  }
}

test "histogram counts each value" {
  pixels = photo()
  (made, loops) = run("histogram.pxa", Frame(1024, 1))
  expect loops == LoopCounts { checked: 1, chained: height }
  for value in 0..256 {
    expect made.le32(4 * value) == u32(pixels.count(byte => byte == value))
  }
}

test "shrink averages each box of sixteen pixels" {
  pixels = photo()
  (made, loops) = run("shrink.pxa", Frame(4 * 150, 1))
  expect loops == LoopCounts { checked: 1, batched: 1 }
  for at, byte in made {
    var total = 8
    for cell in 0..16 {
      total += channel(pixels, at / 4 * 4 + cell % 4, cell / 4, at % 4)
    }

    expect byte == total / 16
  }
}

test "blur averages nine pixels, and repeats those at the edges" {
  pixels = photo()
  (made, loops) = run("blur.pxa", Frame(4 * width, height))
  expect loops == LoopCounts { checked: 1, batched: height }
  for at, byte in made {
    var total = 0
    for cell in 0..9 {
      x = (at / 4 % width + cell % 3 - 1).clamp(0, width - 1)
      y = (at / 4 / width + cell / 3 - 1).clamp(0, height - 1)
      total += channel(pixels, x, y, at % 4)
    }

    expect byte == total / 9
  }
}

test "watermark copies the opaque pixels" {
  (made, loops) = run("watermark.pxa", Frame(4 * width, height))
  expect loops == LoopCounts { checked: 1, batched: height }
  pixels = photo()
  for at, byte in made {
    expect byte == (if pixels[at / 4 * 4 + 3] >= 128 { pixels[at] } else { 0 })
  }
}

test "scale takes the pixel that a float leads to" {
  pixels = photo()
  (made, loops) = run("scale.pxa", Frame(4 * 400, 3), [:float(1.5)])
  expect loops == LoopCounts { checked: 1, batched: 3 }
  for at, byte in made {
    expect byte == channel(pixels, at / 4 % 400 * 3 / 2, at / 1600 * 3 / 2, at % 4)
  }
}

test "a sample does to a tile what checked code does, whatever its size" {
  (_, text) = each(samples)
  (columns, rows) = each((4, 3), (17, 300), (67, 19), (300, 35))
  routine = pixelbox.load(assembler.assemble(text.utf8_lossy()).bytes, 256)
  arguments = routine.parameters().map(_ => Value.float(0.9))
  var rng = random.new(3)
  (pixels, sheet) = (rng.bytes(4 * columns * rows), rng.bytes(1300 * 302))
  source = Source { bytes: pixels, frame: Frame(4 * columns, rows) }

  // Some samples fault part way on each of these, and the others finish.
  tile = each(Frame(columns, rows / 4), Frame(4 * columns, rows), Frame(1024, 1))
  target = try Frame(1300, 302).crop(3, 1, tile.width, tile.height)
  call = Call { sources: [source], canvas: sheet, targets: [target], fuel: 1 << 30, arguments }
  _ = call.compare_with_checked(routine)
}
