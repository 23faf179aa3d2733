// A host that runs the ten samples on a batch of uploads: two photos, their shrunk pictures, and
// 500 avatars that go into tiles of one sheet. It prints the time that the runs took, and a digest
// of all that they did, so that two builds can be compared.
import pixelbox { Fault, Frame, Source }
import random { Rng }
import ./samples { Sample }

const photo_frame = Frame(4 * 4000, 3000)
const avatar_frame = Frame(4 * 64, 64)
const avatar_count = 500

// These run on a photo's shrunk picture, and the others on the photo itself.
fn takes_shrunk(sample: Sample) -> Bool { sample.name is "blur" | "watermark" | "scale" }

data Times { photos: Duration = 0s, avatars: Duration = 0s }

type Host { times: Map<Text, Times> = Map(), digest: u64 = 0, faults: Size = 0 }

fn Host.note(edit self, number: u64) {
  @digest = (@digest ^ number).rotate_left(29) *% 0x9e37_79b9_7f4a_7c15
}

fn Host.note_bytes(edit self, bytes: [u8]) {
  for chunk in bytes.chunks(8) { @note(chunk.load_le64_padded()) }
}

// Returns the time that the run took.
fn Host.run(
  edit self,
  sample: Sample,
  picture: Source,
  edit canvas: [u8],
  target: Frame,
  fuel: Size,
) -> Duration {
  start = Clock.monotonic()
  output = sample.run(picture, edit canvas, target, fuel) catch Fault(fault) {
    @faults += 1
    @note_bytes("{fault}")
    return Clock.monotonic() - start
  }

  @note(u64(output.fuel_used))
  Clock.monotonic() - start
}

// Runs a sample on a whole picture, and leaves what it made at the start of `canvas`.
fn Host.convert(edit self, sample: Sample, picture: Source, edit canvas: [u8]) -> Frame {
  target = sample.target_for(picture.frame)
  edit made = canvas[..target.width * target.height]
  made.fill(0)
  time = @run(sample, picture, edit made, target, 1 << 40)
  @times.get_or_insert(sample.name, Times {}).photos += time
  @note_bytes(made)
  target
}

fn Host.take_photos(edit self, all: [Sample], edit rng: Rng) {
  var canvas = List.filled(photo_frame.width * photo_frame.height, u8(0))
  for _ in 0..2 {
    pixels = rng.bytes(canvas.size)
    for sample in all {
      if takes_shrunk(sample) { continue }
      frame = @convert(sample, Source { bytes: pixels, frame: photo_frame }, edit canvas)
      if sample.name != "shrink" { continue }
      shrunk = copy canvas[..frame.width * frame.height]
      for next in all {
        if takes_shrunk(next) {
          _ = @convert(next, Source { bytes: shrunk, frame }, edit canvas)
        }
      }
    }
  }
}

// Each avatar gets a band of the sheet, with a tile for each sample.
fn Host.take_avatars(edit self, all: [Sample], edit rng: Rng) {
  width = all.sum(sample => sample.target_for(avatar_frame).width)
  sheet_frame = Frame(width, avatar_count * avatar_frame.height)
  var sheet = List.filled(sheet_frame.width * sheet_frame.height, u8(1))
  for avatar in 0..avatar_count {
    pixels = rng.bytes(avatar_frame.width * avatar_frame.height)
    var column = 0
    for number, sample in all {
      size = sample.target_for(avatar_frame)
      tile = sheet_frame.crop(column, avatar * avatar_frame.height, size.width, size.height)
        else panic("the tile is on the sheet")

      column += size.width

      // One run in a hundred faults part way. Its avatar is cut short, or else its fuel, if the
      // routine would make do with the shorter avatar.
      is_faulty = avatar % 10 == 0 and number == avatar / 10 % 10
      frame = if is_faulty { Frame(avatar_frame.width, 37) } else { avatar_frame }
      fuel = if is_faulty and sample.name is "resize" | "histogram" { 4000 } else { 1 << 40 }
      time = @run(sample, Source { bytes: pixels, frame }, edit sheet, tile, fuel)
      @times.get_or_insert(sample.name, Times {}).avatars += time
    }
  }

  @note_bytes(sheet)
}

fn main() {
  start = Clock.monotonic()
  all = samples.load_all()
  var total = Clock.monotonic() - start
  Console.print("{"loading".pad_end(10)} {ms(total)}")

  var host = Host {}, rng = random.new(1)
  host.take_photos(all, edit rng)
  host.take_avatars(all, edit rng)
  for name, times in host.times {
    Console.print("{name.pad_end(10)} {ms(times.photos)} on photos {ms(times.avatars)} on avatars")
    total += times.photos + times.avatars
  }

  Console.print("{"in all".pad_end(10)} {ms(total)}")
  Console.print("{host.faults} faults, digest {host.digest.hex(16)}")
}

fn ms(time: Duration) -> Text {
  "{(time.float_seconds() * 1000.0).to_fixed(2).pad_start(8)} ms"
}
