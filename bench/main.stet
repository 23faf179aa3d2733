// Times each sample routine on a photo of 12 megapixels, with and without fast loops, and fails if
// the two pictures differ. Pass a width and a height for another size.
import pixelbox { Extent, Frame, Routine, Source }
import random
import pixelbox/assembler

const routines = embed "../routines/"

// The frame of what a routine makes from an RGBA photo.
fn target_for(name: Str, photo: Frame) -> Frame {
  match name {
    "halve.pxa" | "resize.pxa" => Frame(photo.width / 8 * 4, photo.height / 2)
    "gray.pxa" => Frame(photo.width / 4, photo.height)
    "histogram.pxa" => Frame(1024, 1)
    else => photo
  }
}

// Returns the picture, and the best time of three runs.
fn measure(routine: Routine, photo: Source, target: Frame) -> (List<u8>, Duration) {
  var canvas = List.filled(target.width * target.height, u8(0)), best = 24h
  for _ in 0..3 {
    start = Clock.monotonic()
    _ = routine.run([photo], edit canvas, [target], fuel: 1 << 40)
    best = min(best, Clock.monotonic() - start)
  }

  (canvas, best)
}

fn frame_asked_for() -> Frame? {
  args = Env.args()
  if args.is_empty() { return Frame(4 * 4000, 3000) }
  [width, height] = args else return none
  row_size = try (try width.to_int()).checked_mul(4)
  Frame(try Extent.of(row_size), try Extent.of(try height.to_int()))
}

fn main() -> u8 {
  frame = frame_asked_for() else {
    Log.line("usage: bench [WIDTH HEIGHT]")
    return 2
  }

  var rng = random.new(1)
  pixels = rng.bytes(frame.width * frame.height)
  photo = Source { bytes: pixels, frame }
  for (name, text) in routines {
    routine = pixelbox.load(assembler.assemble(text.utf8_lossy()).bytes, max_memory: 256)
    target = target_for(name, frame)
    (expected, checked) = measure(routine.without_fast_loops(), photo, target)
    (picture, fast) = measure(routine, photo, target)
    if picture != expected {
      Log.line("{name} made a different picture with fast loops")
      return 1
    }

    gain = checked.float_seconds() / fast.float_seconds()
    Console.print(
      "{name.pad_end(14)} checked {ms(checked)}   fast {ms(fast)}   {gain.to_fixed(1)}x"
    )
  }

  0
}

fn ms(time: Duration) -> Text {
  "{(time.float_seconds() * 1000.0).to_fixed(2).pad_start(8)} ms"
}
