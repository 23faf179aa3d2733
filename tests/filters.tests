// Filters whose passes each need the one before.
import ../pixelbox { Access, Extent, Fault, Frame, LoopCounts, LoopReport, Profile, Report, Source }
import ./shorthand

// Returns the profile and the target. The photo's byte at column x of row y is 7x + 13y.
fn filter(
  code: Str,
  out: Frame = Frame(4000, 3000),
  photo_rows: Extent = 3000,
) -> (Profile, List<u8>) {
  text = "source photo; target out; int x y v u a; {code}"
  routine = shorthand.load(text)
  var pixels = List<u8>(), canvas = List.filled(out.width * out.height, u8(0))
  for y in 0..photo_rows {
    for x in 0..out.width { pixels.push(u8.wrap(7 * x + 13 * y)) }
  }

  photo = Source { bytes: pixels, frame: Frame(out.width, photo_rows) }
  found = routine.profile([photo], edit canvas, [out], 1 << 40)
  (found, canvas)
}

fn all_fast(fuel: Size) -> Report {
  Report { fuel_used: fuel, outside: 1, loops: [LoopReport { instruction: 0, fast: fuel - 1 }] }
}

const blend = "load8 v, photo[x, y]; add u, u, v; shr u, u, 1; store8 u, out[x, y]"
const smooth = "for y, 0, 3000; load8 u, photo[0, y]; for x, 1, 4000; {blend}; end; end"

test "rows that each start from a pixel run side by side" {
  (found, made) = filter(smooth)
  expect made[4000..4005] == [0, 16, 21, 27, 34]
  expect found.report == all_fast(59_994_001)
}

test "so do rows that read an earlier byte of their own" {
  (pitch, fuel, row): (Int, Size, List<u8>) =
    each((1, 59_991_001, [0, 20, 47, 81, 122]), (4, 59_946_001, [0, 0, 0, 0, 41, 48, 55, 62, 110]))

  body = "load8 v, photo[x, y]; load8 u, out[x - {pitch}, y]; add u, u, v; store8 u, out[x, y]"
  (found, made) = filter("for y, 0, 3000; for x, {pitch}, 4000; {body}; end; end")
  expect made[4000..].starts_with(row)
  expect found.report == all_fast(fuel)
  expect found.ending is :output(output)
    and output.loops == LoopCounts { checked: 1, chained: 3000 }
}

test "and rows that keep their last two pixels in registers" {
  body = "add v, a, u; store8 v, out[x, y]; move a, u; load8 u, photo[x, y]"
  (found, made) = filter("for y, 0, 3000; move a, 0; move u, 0; for x, 0, 4000; {body}; end; end")
  expect made[4000..4005] == [0, 13, 33, 47, 61]
  expect found.report == all_fast(60_012_001)
}

test "a row that can't start faults, once those above it are written" {
  (found, made) = filter(smooth, photo_rows: 2999)
  access = Access { space: :source(0), column: 0, row: 2999, size: 1 }
  expect found.ending == :fault(Fault { instruction: 1, cause: :bad_load(access) })
  last = 2999 * 4000
  expect made[..last] == filter(smooth).1[..last] and made[last..].all(byte => byte == 0)
}

test "rows that start from the end of the one above wait for it" {
  (_, made) =
    filter("for y, 1, 3000; sub a, y, 1; load8 u, out[3999, a]; for x, 1, 4000; {blend}; end; end")
  expect made[4000..4003] == [0, 10, 18] and made[8000..8003] == [0, 64, 52]
  expect made[2999 * 4000..][..3] == [0, 113, 101]
}

test "two or three long rows go a pass at a time, as one does, and the report says so" {
  (width, height) = each((4_000_000, 1), (2_000_000, 2), (1_333_333, 3))
  code = "for y, 0, {height}; move u, 0; for x, 1, {width}; {blend}; end; end"
  (Profile { report, .. }, made) = filter(code, Frame(width, height), photo_rows: height)
  if height == 2 {
    expect report.fuel_used == 19_999_997 and made[width..][..5] == [0, 10, 18, 26, 33]
  }

  expect report.loops.map(entry => (entry.checked, entry.stepwise, entry.fast))
    == [(0, 5 * (width - 1) * height, 0), (3 * height, 0, 0)]
}
