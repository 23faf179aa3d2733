// Profiles small routines whose reports are known.
import ../assembler
import ../pixelbox {
  Fault, Flaw, FlawKind, Footprint, Frame, Interval, LoopReport, Mismatch, Profile, Reason, Report,
  Source,
}
import ./calls { Call }
import ./shorthand

const declarations = "source photo; target out; int w h x y v s; bool c"

// The photo's bytes are all `level`, and the target's are 0.
pub data Setup {
  photo: Frame = Frame(16, 4),
  out: Frame = Frame(16, 4),
  level: u8 = 1,
  fuel: Size = 100_000,
  has_fast_loops: Bool = true,
}

pub fn assembled(code: Str) -> assembler.Assembly { shorthand.assemble("{declarations}; {code}") }

// Returns the profile and the target's bytes, having checked that `run` does the same.
pub fn profile(code: Str, setup: Setup = Setup {}) -> (Profile, List<u8>) {
  loaded = pixelbox.load(assembled(code).bytes, 1024)
  routine = if setup.has_fast_loops { loaded } else { loaded.without_fast_loops() }
  pixels = List.filled(setup.photo.width * setup.photo.height, setup.level)
  call = Call {
    sources: [Source { bytes: pixels, frame: setup.photo }],
    canvas: List.filled(setup.out.width * setup.out.height, u8(0)),
    targets: [setup.out],
    fuel: setup.fuel,
  }

  (found, outcome) = call.profile(routine)
  (found, outcome.canvas)
}

pub fn report_of(code: Str, setup: Setup = Setup {}) -> Report { profile(code, setup).0.report }

// Each entry's instruction, and its checked, stepwise and fast fuel.
pub fn figures(report: Report) -> List<(Int, Int, Int, Int)> {
  report.loops.map(entry => (entry.instruction, entry.checked, entry.stepwise, entry.fast))
}

// Each entry's reasons, and how many times they applied.
pub fn reasons(report: Report) -> List<List<(Reason, Size)>> {
  report.loops.map(entry => entry.findings.map(finding => (finding.reason, finding.times)))
}

pub fn not_simple(instruction: Size, kind: FlawKind) -> Reason {
  :not_simple(Flaw { instruction, kind })
}

fn outside_photo(instruction: Size, height: Size, columns: Interval, row: Int) -> Reason {
  rows = Interval { first: row, last: row }
  :may_be_outside(Footprint { instruction, space: :source(0), width: 16, height, columns, rows })
}

pub fn over_photo(body: Str) -> Text {
  "width w, out; height h, out; for y, 0, h; for x, 0, w; {body}; end; end"
}

pub const invert = over_photo("load8 v, photo[x, y]; sub v, 255, v; store8 v, out[x, y]")

pub const edge = over_photo(
  "load8 s, photo[x, y]; lt c, 3, x; if c; load8 v, photo[x - 4, y]; add s, s, v; end; store8 s, out[x, y]"
)

test "rows that one check cleared belong to the loop around them" {
  report = report_of(invert)
  expect report
    == Report { fuel_used: 267, outside: 3, loops: [LoopReport { instruction: 2, fast: 264 }] }
}

test "a fault has a report, and its instruction uses no fuel" {
  (Profile { ending, report }, canvas) = profile(invert, Setup { photo: Frame(16, 3) })
  expect ending is :fault(Fault { instruction: 4, cause: :bad_load(_) })
  expect canvas == List.filled(48, u8(254)) + List.filled(16, u8(0))
  expect report.fuel_used == 202 and figures(report) == [(2, 1, 0, 198), (3, 0, 0, 0)]
  last_row = outside_photo(4, height: 3, columns: Interval { first: 0, last: 15 }, row: 3)
  expect reasons(report) == [[(not_simple(3, :long_loop), 1)], [(last_row, 1)]]
}

test "an access under an `if` keeps each row checked" {
  report = report_of(edge)
  expect report.fuel_used == 475 and figures(report) == [(3, 464, 0, 0), (2, 8, 0, 0)]
  first_row = outside_photo(7, height: 4, columns: Interval { first: -4, last: 11 }, row: 0)
  expect reasons(report) == [[(first_row, 4)], [(not_simple(3, :long_loop), 1)]]
}

test "a loop may be checked some times and cleared at others" {
  report = report_of("for x, 0, 10; for y, 0, x; store8 x, out[y, 0]; end; end")
  expect report.fuel_used == 111 and figures(report) == [(1, 56, 0, 34), (0, 20, 0, 0)]
  expect reasons(report) == [[(:too_few_passes(1), 7)], [(not_simple(1, :long_loop), 1)]]
}

fn along_row(operation: Str) -> Text {
  "for x, 0, 16; load8 v, photo[x, 0]; {operation} v, 255, v; store8 v, out[x, 0]; end"
}

test "a divisor that may be zero keeps a loop checked, whether or not it is" {
  harmless = report_of(along_row("div"))
  expect figures(harmless) == [(0, 64, 0, 0)]
  expect reasons(harmless) == [[(:may_divide_by_zero(2), 1)]]
  Profile { ending, report } = profile(along_row("div"), Setup { level: 0 }).0
  expect ending == :fault(Fault { instruction: 2, cause: :division_by_zero })
  expect report.fuel_used == 2 and figures(report) == [(0, 1, 0, 0)]
  expect reasons(report) == reasons(harmless)
}

test "a loop is only cleared if its fuel will last" {
  expect figures(report_of(along_row("sub"), Setup { fuel: 65 })) == [(0, 0, 0, 64)]
  Profile { ending, report } = profile(along_row("sub"), Setup { fuel: 20 }).0
  expect ending == :fault(Fault { instruction: 4, cause: :out_of_fuel })
  expect report.fuel_used == 20 and figures(report) == [(0, 19, 0, 0)]
  expect reasons(report) == [[(:fuel_may_not_last, 1)]]
}

test "a loop is checked if fast loops are turned off" {
  report = report_of(along_row("sub"), Setup { has_fast_loops: false })
  expect figures(report) == [(0, 64, 0, 0)] and reasons(report) == [[(:fast_loops_off, 1)]]
}

test "a loop with a `while` isn't simple" {
  report = report_of("for x, 0, 4; while c; end; if c; return x; end; end")
  expect figures(report) == [(0, 12, 0, 0)]
  expect reasons(report) == [[(not_simple(1, :while_loop), 1)]]
}

test "nor is one that writes its counter" {
  report = report_of("for x, 0, 16; store8 1, out[x, 0]; add x, x, 1; end")
  expect figures(report) == [(0, 24, 0, 0)]
  expect reasons(report) == [[(not_simple(2, :counter_write), 1)]]
}

test "a loop whose passes need the one before is stepwise" {
  (Profile { report, .. }, canvas) =
    profile("for x, 0, 15; load8 v, out[x, 0]; add v, v, 1; store8 v, out[x + 1, 0]; end")
  expect canvas[..16] == List.filled_by(16, x => u8(x))
  expect figures(report) == [(0, 0, 60, 0)] and reasons(report) == [[]]
  expect report.loops[0].tie == 1
}

const dither: [u8] = embed "../routines/dither.pxa"
const histogram: [u8] = embed "../routines/histogram.pxa"

test "a dither and a histogram aren't stepwise" {
  text = each(dither, histogram)
  routine = pixelbox.load(assembler.assemble(text.utf8_lossy()).bytes, 0)
  frame = Frame(2000, 1500)
  pixels = List.filled_by(3_000_000, at => u8.wrap(at * 7))
  var canvas = List.filled(3_000_000, u8(0))
  report = routine.profile([Source { bytes: pixels, frame }], edit canvas, [frame], 1 << 40).report
  expect report.loops == [LoopReport { instruction: 2, fast: report.fuel_used - 3 }]
}

test "an unrolled loop belongs to the loop around it" {
  report = report_of(
    "for x, 0, 16; move s, 0; for y, 0, 4; load8 v, photo[x, y]; add s, s, v; end; store8 s, out[x, 0]; end"
  )

  expect report.fuel_used == 257 and report.loops == [LoopReport { instruction: 0, fast: 256 }]
}

test "a loop that makes no pass has no entry" {
  expect report_of("for x, 0, 0; end") == Report { fuel_used: 1, outside: 1, loops: [] }
}

test "a report doesn't grow with the run" {
  report = report_of(
    "for y, 0, 1000000; move s, 0; while c; end; for x, 0, 3; add s, s, x; end; end",
    Setup { fuel: 1 << 40 },
  )
  expect report.fuel_used == 10_000_001
  expect figures(report) == [(4, 6_000_000, 0, 0), (0, 4_000_000, 0, 0)]
  expect reasons(report) == [[(:too_few_passes(3), 1_000_000)], [(not_simple(2, :while_loop), 1)]]
}

test "a `return` belongs to its loop, and a tie goes to the lower instruction" {
  report = report_of("for x, 0, 1; move s, 0; for y, 0, 1; move s, 1; return s; end; end")
  expect report.fuel_used == 5 and figures(report) == [(0, 2, 0, 0), (2, 2, 0, 0)]
}

test "a call that doesn't suit the routine is refused, as it is by `run`" {
  routine = pixelbox.load(assembled(invert).bytes, 0)
  var canvas = List<u8>()
  expect routine.profile([], edit canvas, [], 99) fails Mismatch.window_count
}
