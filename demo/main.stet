// A host that makes a contact sheet of two thumbnails, side by side. One team's routine has a bug,
// and is stopped before it reaches the other team's tile.
import pixelbox { Fault, Frame, Source }
import pixelbox/assembler

// Takes every fourth pixel of every fourth row.
const shrink = """
  source photo
  target out
  int w h x y column row level
  width w, out
  height h, out
  for y, 0, h
    mul row, y, 4
    for x, 0, w
      mul column, x, 4
      load8 level, photo[column, row]
      store8 level, out[x, y]
    end
  end
  """

// Means to paint a frame, but takes the photo's width for the tile's.
const border = """
  source photo
  target out
  int w x
  width w, photo
  for x, 0, w
    store8 255, out[x, 0]
  end
  """

// A gray picture of a ball, with one byte for each pixel.
fn ball(frame: Frame) -> List<u8> {
  List.filled_by(frame.width * frame.height, at => {
    x = at % frame.width - frame.width / 2
    y = 2 * (at / frame.width) - frame.height
    u8((255 - (x * x + y * y) / 7).clamp(0, 255))
  })
}

fn run_plug_in(name: Str, text: Str, photo: Source, edit sheet: [u8], tile: Frame) {
  assembly = assembler.assemble(text)
  routine = pixelbox.load(assembly.bytes, max_memory: 65_536)
  output = routine.run([photo], edit sheet, [tile], fuel: 1_000_000) catch Fault(fault) {
    Console.print("{name}, line {assembly.lines[fault.instruction]}: {fault}")
    return
  }

  Console.print("{name}: {output.fuel_used} instructions, {output.loops.batched} fast loops")
}

fn main() {
  photo_frame = Frame(96, 48)
  pixels = ball(photo_frame)
  photo = Source { bytes: pixels, frame: photo_frame }

  sheet_frame = Frame(48, 12)
  var sheet = List.filled(sheet_frame.width * sheet_frame.height, u8(0))
  left = sheet_frame.crop(0, 0, 24, 12) else panic("the tile is on the sheet")
  right = sheet_frame.crop(24, 0, 24, 12) else panic("the tile is on the sheet")
  run_plug_in("shrink", shrink, photo, edit sheet, right)
  run_plug_in("border", border, photo, edit sheet, left)

  for row in sheet.chunks(sheet_frame.width) {
    Console.print("|{row.map(level => " .:-=+*#".bytes[level / 32]).utf8_lossy()}|")
  }
}
