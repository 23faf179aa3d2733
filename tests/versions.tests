// Checks which version a loop takes: batched, chained or checked.
import ../pixelbox { Fault, Frame, LoopCounts, Source }
import ./calls { Call, evaluate }
import ./shorthand

// Says which version a loop of 600 passes takes, having checked that it gives the checked answer.
// `near` overlaps `out`, one byte further on.
fn version_of(body: Str) -> Str {
  loaded = shorthand.load("""
    source photo
    target out near
    memory 1024
    int i x a b
    for i, 0, 600
      shl x, i, 2
      {body}
    end
    return a
    """)

  pixels = List.filled_by(4900, i => u8.wrap(i * i / 7))
  frame = Frame(2410, 2)
  call = Call {
    sources: [Source { bytes: pixels, frame }],
    canvas: pixels,
    targets: [frame, Frame { ..frame, start: 1 }],
  }

  loops = call.compare_with_checked(loaded).output().loops
  if loops.batched == 1 { "batched" } else if loops.chained == 1 { "chained" } else { "checked" }
}

// How the loops of a routine were run, on a target of 4 bytes.
fn loops_of(code: Str) -> LoopCounts {
  var canvas = List.filled(4, u8(0))
  shorthand.load("target out; int x p u m; {code}").run([], edit canvas, [Frame(4, 1)], 9000).loops
}

// How the loops of a routine were run, if it's told that `p` is false.
fn loops_skipping(code: Str) -> LoopCounts {
  text = "param bool p; memory 1024; int x y a; {code}"
  evaluate(text, [:bool(false)], fuel: 1_000_000).loops
}

// Batched or chained

test "a loop whose passes are independent runs in batches" {
  expect version_of(
    each(
      "load8 a, photo[i + 1, 0]; store8 a, out[i, 0]",
      "load8 a, out[i, 0]; add a, a, 1; store8 a, out[i, 0]",
      "load8 a, out[x, 0]; load8 b, out[x + 2, 0]; store8 b, out[x, 0]; store8 a, out[x + 2, 0]",
      "load8 a, out[i + 1, 0]; store8 a, out[i, 1]",
      "load8 b, photo[i, 0]; add a, a, b; store32 a, out[x, 0]",
      "load8 a, photo[i, 0]; store8 i, out[a, 0]",
      "store32 i, out[i, 0]",
    )
  ) == "batched"
}

test "a loop whose passes depend on each other runs in order" {
  expect version_of(
    each(
      "load8 a, out[i, 0]; store8 a, out[i + 1, 0]",
      "load8 a, out[i, 0]; store8 a, near[i, 0]",
      "load32 a, out[x, 0]; store32 a, out[x + 1, 0]",
      "store8 1, out[i, 0]; store8 2, out[x, 0]",
      "load8 a, memory[0]; add a, a, 3; store8 a, memory[0]",
      "load8 b, photo[i, 0]; load8 a, memory[b]; add a, a, 1; store8 a, memory[b]",
      "store8 a, out[i, 0]; load8 a, photo[i, 0]",
      "load8 b, out[i, 1]; add b, b, a; shr a, b, 1; store8 a, out[i, 1]; load8 b, out[i, 1]",
      "move b, a; move a, i; store8 b, out[i, 0]",
    )
  ) == "chained"
}

test "a chain with no steps still hands its registers over on each pass" {
  passes = each(8, 9, 256, 257)
  swap = "move c, a; move a, b; move b, c"
  output = evaluate("int i a b c; move a, 5; for i, 0, {passes}; {swap}; end; return a", fuel: 9000)
  expect output.loops == LoopCounts { chained: 1 }
  expect output.value == :int(if passes % 2 == 0 { 5 } else { 0 })
}

test "a short loop with too many accesses to compare runs in order" {
  body = "load8 a, memory[0]; add a, a, 1; store8 a, memory[0];".repeat(10)
  output = evaluate("memory 1; int i a; for i, 0, 8; {body}end; return a")
  expect output.value == :int(80) and output.loops == LoopCounts { chained: 1 }
}

test "a count whose place steps along is still added to on each pass" {
  text = """
    source photo
    memory 1024
    int i at place level count
    for i, 0, 1024
      load8 level, photo[i, 0]
      move place, at
      add at, at, 1
      load8 count, memory[place]
      add count, count, level
      store8 count, memory[place]
    end
    load32 count, memory[1020]
    return count
    """

  pixels = List.filled_by(1024, i => u8.wrap(i))
  var canvas = List<u8>()
  output = shorthand.load(text)
    .run([Source { bytes: pixels, frame: Frame(1024, 1) }], edit canvas, [], 9000)
  expect output.value == :int(i32.wrap(0xfffe_fdfc))
}

// Finding a span

test "a register that every pass leaves as it was doesn't keep a loop from being cleared" {
  update = each("add p, p, 0", "sub p, p, 0", "add p, p, 3; sub p, p, 3", "move p, p")
  expect loops_of("for x, 0, 64; store8 x, out[p, 0]; {update}; end") == LoopCounts { batched: 1 }
}

test "a column that spans can't follow is measured" {
  column = each(
    "float f; to_float f, i; fmul f, f, 4.02; to_int x, f",
    "bool p; lt p, i, 599; mul a, i, 9000; select x, p, x, 2409; lt p, i, 1; select x, p, a, x",
  )

  // Nothing uses what the load gets.
  expect version_of("{column}; {each("store8 i", "load8 b")}, out[x, 0]") == "batched"
}

test "a long loop that's measured still faults on its last pass" {
  text = """
    memory 8
    int i x
    bool p
    for i, 0, 70000
      lt p, i, 69999
      select x, p, 7, 8
      store8 1, memory[x]
    end
    """

  expect evaluate(text, fuel: 1 << 30) fails Fault { instruction: 3, cause: :bad_store(_) }
}

// Unrolling

test "a short loop is unrolled, even where it could be taken for a row" {
  short_loop = each("move m, 3; for u, 0, m", "add m, p, 3; for u, p, m")
  loops = loops_of("move p, 1; for x, 0, 64; {short_loop}; store8 x, out[u, 0]; end; end")
  expect loops == LoopCounts { batched: 1 }
}

test "a short loop that's long enough for a row is unrolled, if such rows would collide" {
  passes = each(7, 8, 16)
  smear = "for x, 0, 64; for y, 0, {passes}; add a, x, y; store8 x, memory[a]; end; end"
  expect loops_skipping(smear) == LoopCounts { chained: 1 }
}

test "short loops that would unroll to billions of passes don't hold up a load" {
  counters = List.filled_by(12, depth => "c{depth}")
  nest = counters.map(counter => "for {counter}, 0, 16;").join("") + "end;".repeat(12)
  expect evaluate("int {counters.join(" ")}; {nest.repeat(50)}") fails Fault {
    cause: :out_of_fuel,
    ..,
  }
}

// Staying checked

test "a loop that can't be cleared still runs, if the addresses that it really uses are inside" {
  output = evaluate("""
    memory 4
    data 2 0 3 1
    int i at
    for i, 0, 51
      load8 at, memory[at]
    end
    return at
    """)

  expect output.value == :int(1) and output.loops == LoopCounts { checked: 1 }
}

test "a loop over every int is only run for as long as the fuel lasts" {
  expect evaluate("int i; for i, -2147483648, 2147483647; end") fails Fault {
    instruction: 1,
    cause: :out_of_fuel,
  }
}

test "a long body is cleared, until it has over 1,024 values" {
  expect version_of("load8 a, photo[i, 0]; store8 a, out[i, 0];".repeat(520)) == "checked"
  expect version_of("load8 a, photo[i, 0]; store8 a, out[i, 0];".repeat(300)) == "batched"
}

test "a loop stays checked if a fast one would do far more work than its fuel pays for" {
  lookups = "load8 a, memory[a];".repeat(50)

  // Two rows side by side would each make 50 loads, for two units of fuel.
  two_rows = "for y, 0, 2; move a, y; for x, 0, 99; if p; bit_and a, a, 7; {lookups} end; end; end"
  expect loops_skipping(two_rows) == LoopCounts { checked: 3 }

  // A branch that's never taken adds nothing to the most fuel, but its accesses have to be cleared.
  never_taken = "for x, 0, 8; move a, x; if false; {lookups} end; end"
  expect loops_skipping(never_taken) == LoopCounts { checked: 1 }

  // Every way through these uses the same fuel, but a chain would go all 16 ways.
  var choices = "mul a, a, a; bit_xor a, a, K;"
  for _ in 0..4 {
    choices = "if p; {choices.replace("K", "1K")} else; {choices.replace("K", "2K")} end;"
  }

  expect loops_skipping("for x, 0, 99; {choices.replace("K", "")} end") == LoopCounts { checked: 1 }
}
