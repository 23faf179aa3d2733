// Checks that sharing a picture's rows among threads changes nothing that a host can see.
import ../pixelbox { Frame, Source, eagerly_shared }
import ./comparison
import ./nests
import ./recurrences
import ./shorthand
import ./tangles

test "rows that are shared among threads act as they would one by one" (seed: u32) {
  case = each(
    nests.generate(seed, 6000, min_rows: 65),
    tangles.generate(seed, 70),
    recurrences.generate(seed, 130, 70, strays: true),
  )
  comparison.compare_with_checked(eagerly_shared(case.routine()), case)
}

test "and they leave the same parameters" (seed: u32, choice: u32) {
  plain = each(nests.generate(seed, 6000, min_rows: 66), tangles.generate(seed, 70))
  case = plain.with_parameters(choice)
  comparison.compare_with_checked(eagerly_shared(case.routine()), case)
}

test "sharing rows among threads doesn't change a report" (seed: u32) {
  case = nests.generate(seed, 6000, min_rows: 65)
  loaded = case.routine()
  expect case.call().profile(eagerly_shared(loaded)).0 == case.call().profile(loaded).0
}

test "each source is read from its own buffer, in every kind of loop" {
  body = each(
    // A batch, a gather, a byte table, a count, a sweep and a chain.
    "load16 a, photo[x, y]; store8 a, out[x, y]",
    "load8 a, photo[x, y]; shr a, a, 4; load8 a, photo[a, a]; store8 a, out[x, y]",
    "load8 a, photo[x, y]; store8 a, out[x, y]",
    "load8 a, photo[x, y]; shr a, a, 4; load8 b, out[a, 0]; add b, b, 1; store8 b, out[a, 0]",
    "load8 b, photo[x, y]; add a, a, b; store8 a, out[x, y]",
    "bit_and b, b, 15; load8 b, photo[b, y]; store8 b, out[x, y]",
  )

  pixels = List.filled_by(3000, i => u8.wrap(i * i / 7))
  others = pixels.map(byte => ~byte)
  wanted = Source { bytes: pixels, frame: Frame(21, 130) }
  decoy = Source { bytes: others, frame: Frame(22, 130) }
  code = "target out; int x y a b; for y, 0, 130; move a, y; for x, 0, 20; {body}; end; end"
  var expected = List.filled(2600, u8(0))
  _ = shorthand.load("source photo; {code}").run([wanted], edit expected, [Frame(20, 130)], 100_000)

  loaded = shorthand.load("source before photo after; {code}")
  for version in [loaded, eagerly_shared(loaded), loaded.without_fast_loops()] {
    var canvas = List.filled(2600, u8(0))
    _ = version.run([decoy, wanted, decoy], edit canvas, [Frame(20, 130)], 100_000)
    expect canvas == expected
  }
}

test "threads read the memory as the run has left it, however many sources there are" {
  count = each(0, 1, 255)
  declarations = List.filled_by(count, at => "source s{at};").join("")
  code = "{declarations} target out; memory 20; int x y a; for x, 0, 20; store8 x, memory[x]; end;"
    + "for y, 0, 130; for x, 0, 20; load8 a, memory[x]; store8 a, out[x, y]; end; end"
  pixels: List<u8> = [1, 2, 3, 4, 5, 6]
  sources = List.filled(count, Source { bytes: pixels, frame: Frame(6, 1) })
  var canvas = List.filled(2600, u8(0))
  _ = eagerly_shared(shorthand.load(code)).run(sources, edit canvas, [Frame(20, 130)], 100_000)

  expect canvas == List.filled_by(2600, at => u8(at % 20))
}
