// Times each sample routine on a photo of 12 megapixels, with and without fast loops, and fails if
// the two pictures differ. Pass a width and a height for another size.
import pixelbox { Extent, Frame, Source }
import random
import ./samples { Sample }

// Returns the picture, and a run's seconds in the best of three rounds. A small photo gets many
// runs.
fn measure(sample: Sample, photo: Source) -> (List<u8>, F64) {
  target = sample.target_for(photo.frame)
  runs = 1 + 1_000_000 / (photo.bytes.size + 100)
  var canvas = List.filled(target.width * target.height, u8(0)), best = F64.infinity()
  for _ in 0..3 {
    start = Clock.monotonic()
    for _ in 0..runs { _ = sample.run(photo, edit canvas, target) }
    best = min(best, (Clock.monotonic() - start).float_seconds() / F64(runs))
  }

  (canvas, best)
}

fn frame_asked_for() -> Frame? {
  args = Env.args()
  if args.is_empty() { return Frame(4 * 4000, 3000) }
  [width, height] = args else return none
  row_size = try (try width.to_int()).checked_mul(4)
  Frame(try Extent.of(row_size), try Extent.of(try height.to_int()))
}

fn main() -> u8 {
  frame = frame_asked_for() else {
    Log.line("usage: bench [WIDTH HEIGHT]")
    return 2
  }

  var rng = random.new(1)
  pixels = rng.bytes(frame.width * frame.height)
  photo = Source { bytes: pixels, frame }
  for sample in samples.load_all() {
    (expected, checked) =
      measure(Sample { ..sample, routine: sample.routine.without_fast_loops() }, photo)
    (picture, fast) = measure(sample, photo)
    if picture != expected {
      Log.line("{sample.name} made a different picture with fast loops")
      return 1
    }

    gain = checked / fast
    Console.print(
      "{sample.name.pad_end(10)} checked {micros(checked)}   fast {micros(fast)}   {gain.to_fixed(1)}x"
    )
  }

  0
}

fn micros(seconds: F64) -> Text { "{(seconds * 1e6).to_fixed(2).pad_start(11)} us" }
