// A host limits a routine's time by its fuel. This puts work where it uses no fuel, in each kind of
// loop, and fails if fast loops then take far longer than checked code. There are two ways for that
// work to be costly: it has many steps, or it has slow ones, such as loads that miss the cache.
import pixelbox { Fault, Frame, Routine, Source }
import ../tests/shorthand { series }

const max_slowdown = 50
const fuel = 100_000

// A run that's slow is timed again, in case the machine was busy.
const tries = 5

// Each kind has about `size` instructions.
fn work_of_many_steps(size: Size) -> List<(Text, Text)> {
  loads = series(size, k => "load8 b, photo[x + {4 * k}, y]")
  [
    ("arithmetic", series(size, _ => "mul a, a, a")),
    ("a sum", series(size, k => "add a, a, r{k % 200}")),
    ("divisions", "move b, n;" + series(size, _ => "div b, b, n")),
    ("moves", series(min(size, 200), k => "move r{k}, x")),
    ("lookups", "bit_and a, a, 255;" + series(size, _ => "load8 a, photo[a, a]")),
    ("loads", loads),
    ("loads and stores", "{loads};" + series(size / 8, k => "store8 x, out[x + {9 * k}, y]")),
    ("loads, and one that's soon outside", "{loads}; mul b, y, 100; load8 b, photo[x, b]"),
    ("a measure", "move b, x; {series(size, _ => "mul b, b, b")}; load8 b, photo[b - 1, y]"),
  ]
}

// `p` is false.
fn ways_to_skip(work: Str) -> List<(Text, Text)> {
  [
    ("an if", "if p; {work}; end"),
    ("nested ifs", "lt q, x, 0;" + "if q;".repeat(14) + work + "; end".repeat(14)),
    ("a constant if", "if false; {work}; end"),
    ("an empty loop", "for c, 0, 0; {work}; end"),
  ]
}

fn kinds_of_loop(body: Str) -> List<(Text, Text)> {
  store = "store8 a, out[x + 3000, y]"
  [
    ("a batch", "for x, 0, n; move a, x; {body}; {store}; end"),
    ("a chain", "for x, 0, n; {body}; end"),
    ("rows", "for y, 0, m; for x, 0, n; add a, x, y; {body}; {store}; end; end"),
    ("a sweep", "for y, 0, m; move a, y; for x, 0, n; {body}; end; end"),
    (
      "the start of a row",
      "for y, 0, m; move x, 0; load8 a, photo[0, y]; {body}; min c, n, 999; for x, 0, c; {store}; end; end",
    ),
  ]
}

// Repeats the code until the fuel runs out. What follows keeps the 200 registers live.
fn endless(code: Str) -> Routine {
  text =
    "source photo; target out; param int m n; param bool p; bool q; float f; int x y a b c d s t;"
      + series(200, k => "int r{k}")
      + "; while true; {code}; end;"
      + series(200, k => "add r{k}, r{k}, 1")

  shorthand.load(text, 0)
}

data Trial { photo: Source, rows: i32, columns: i32 }

fn Trial.time(self, routine: Routine, edit canvas: [u8]) -> Duration {
  start = Clock.monotonic()
  _ = routine.run([@photo], edit canvas, [@photo.frame], fuel, [
    :int(@rows),
    :int(@columns),
    :bool(false),
  ]) catch Fault { cause: :out_of_fuel, .. } {}

  Clock.monotonic() - start
}

// How many times as long a loop takes as checked code, and its nanoseconds for each unit of fuel.
data Timing { name: Text, slowdown: F64, nanos: F64 }

fn Trial.measure(self, name: Str, routine: Routine, edit canvas: [u8]) -> Timing {
  var least = F64.infinity(), quickest = F64.infinity()
  for _ in 0..tries {
    checked = @time(routine.without_fast_loops(), edit canvas).float_seconds()
    fast = @time(routine, edit canvas).float_seconds()
    (least, quickest) = (min(least, fast / checked), min(quickest, fast))
    if least <= F64(max_slowdown) / 4.0 { break }
  }

  Timing {
    name: "{name}, {@rows} by {@columns} of {@photo.frame.width}",
    slowdown: least,
    nanos: 1e9 * quickest / F64(fuel),
  }
}

fn loops_skipping_many_steps() -> List<(Text, Text)> {
  var found = List<(Text, Text)>()
  for size in [14, 56, 200, 880] {
    for (work_name, work) in work_of_many_steps(size) {
      for (skip_name, skipped) in ways_to_skip(work) {
        for (loop_name, code) in kinds_of_loop(skipped) {
          found.push(("{work_name} ({size}) under {skip_name} in {loop_name}", code))
        }
      }
    }
  }

  found
}

// Each kind has `size` steps that are far slower than most. `s` and `t` change each time.
fn work_of_slow_steps(size: Size) -> List<(Text, Text)> {
  across = series(size, k => "load8 c, photo[b + {128 * k}, d]; add a, a, c")
  down = series(size, _ => "add d, d, 5; load8 c, photo[b, d]; add a, a, c")
  hashed = "mul b, x, 1237; add b, b, t; bit_and b, b"
  wraps = series(8, k => "sub c, x, {k}; ushr c, c, 20; add b, b, c")
  tiny = "to_float f, x; fadd f, f, 1.0;" + "fmul f, f, 0.00000000000001;".repeat(3)
  [
    ("loads that go down", "move b, s; add d, x, s; {across}"),
    (
      "stores that go down",
      "add b, y, s; add d, x, s;" + series(size, k => "store8 x, out[b + {128 * k}, d]"),
    ),
    ("loads from new rows", "add b, x, s; add d, y, s; {across}"),
    ("long strides", "mul b, x, 64; add d, y, s; {down}"),
    ("clamped strides", "mul b, x, 64; min b, b, 16000; add d, y, s; {down}"),
    ("hashed columns", "{hashed}, 16383; add d, y, s; {down}"),
    ("columns that wrap", "move b, 0; {wraps}; min b, b, 16000; add d, y, s; {down}"),
    ("scattered loads", "{hashed}, 2047; bit_xor d, b, s; {across}"),
    (
      "a chase",
      "{hashed}, 2047; move d, b;"
        + series(size, k => "load8 a, photo[s + {128 * k}, d]; add d, a, b"),
    ),
    (
      "a chase from the last pass",
      "{hashed}, 2047; bit_and a, a, 255;"
        + series(size, k => "add d, a, b; load8 a, photo[s + {128 * k}, d]"),
    ),
    ("divisions of an argument", "move b, n; {series(8 * size, _ => "div b, b, n")}"),
    ("tiny products", "{tiny} {series(size, _ => "fmul f, f, 1.001")}; to_int a, f"),
    ("tiny quotients", "{tiny} {series(size, _ => "fdiv f, f, 1.001")}; to_int a, f"),
    (
      "a measure of rows, of which the last is outside",
      "move b, y; {series(8 * size, _ => "div b, b, n")}; sub c, m, 1; lt q, y, c; select b, q, b, -1; load8 a, photo[0, b]",
    ),
  ]
}

// The moves are cheap for checked code too, and pay for more work.
fn loops_skipping_slow_steps() -> List<(Text, Text)> {
  var found = List<(Text, Text)>()
  for size in [1, 3, 6, 12, 25, 50, 100] {
    for (work_name, work) in work_of_slow_steps(size) {
      for moves in [0, 20, 100] {
        for (loop_name, code) in kinds_of_loop("{"move c, 0;".repeat(moves)} if p; {work}; end") {
          found.push(
            (
              "{work_name} ({size}) after {moves} moves in {loop_name}",
              "add t, t, 1237; bit_and s, t, 2047; {code}",
            )
          )
        }
      }
    }
  }

  found
}

// Each pass skips 98 loads from another row of the photo.
fn going_down() -> Text {
  loads = series(98, k => "load32 c, photo[s + {128 * k}, x]; add a, a, c")
  "add t, t, 1237; rem s, t, 3000; rem y, t, 2800; add b, y, 128;"
    + "for x, y, b; move a, 0; if p; {loads}; end; store8 a, out[0, 0]; end"
}

// Times each loop, at each number of rows and columns.
fn try_all(frame: Frame, loops: [(Text, Text)], grids: [(Int, Int)]) -> List<Timing> {
  pixels = List.filled_by(frame.width * frame.height, at => u8.wrap(at * at / 7))
  var canvas = copy pixels, results = List<Timing>()
  for (name, code) in loops {
    routine = endless(code)
    for (rows, columns) in grids {
      trial = Trial {
        photo: Source { bytes: pixels, frame },
        rows: i32(rows),
        columns: i32(columns),
      }

      results.push(trial.measure(name, routine, edit canvas))
    }
  }

  results
}

fn main() -> u8 {
  var results =
    try_all(Frame(4000, 256), loops_skipping_many_steps(), [(2, 8), (2, 300), (60, 8), (60, 60)])
  for frame in [Frame(16_000, 3000), Frame(16_384, 3000)] {
    results += try_all(frame, [("loads that go down", going_down())], [(1, 128)])
  }

  results += try_all(Frame(16_384, 3000), loops_skipping_slow_steps(), [
    (2, 1),
    (2, 8),
    (8, 256),
    (400, 8),
    (40, 64),
  ])
  worst = results.sorted_by(timing => -timing.slowdown)
  slowest = results.sorted_by(timing => -timing.nanos)
  for Timing { name, slowdown, nanos } in worst.first_items(10) + slowest.first_items(3) {
    Console.print("{slowdown.to_fixed(0)} times as long, {nanos.to_fixed(0)} ns a unit: {name}")
  }

  too_slow = results.count(timing => timing.slowdown > F64(max_slowdown))
  Console.print("{too_slow} of {results.size} are too slow")
  u8(Int(too_slow > 0))
}
