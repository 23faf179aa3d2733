import ./tests/calls { Call }
import ./tests/comparison
import ./tests/nests
import ./tests/recurrences
import ./tests/shorthand
import ./tests/tangles

// Runs a routine that has no windows.
fn evaluate(text: Str, arguments: [Value] = [], fuel: Size = 1000) -> Output {
  var canvas = List<u8>()
  shorthand.load(text).run([], edit canvas, [], fuel, arguments)
}

const invert = """
  source photo
  target out
  int w h x y v
  width w, photo
  height h, photo
  for y, 0, h
    for x, 0, w
      load8 v, photo[x, y]
      sub v, 255, v
      store8 v, out[x, y]
    end
  end
  """

const photo: [u8] = [1, 2, 3, 4, 5, 6]

test "a routine reads a source and writes a tile of the canvas" {
  var canvas = List.filled(12, u8(0))
  tile = try Frame(4, 3).crop(1, 1, 3, 2)
  _ = shorthand.load(invert)
    .run([Source { bytes: photo, frame: Frame(3, 2) }], edit canvas, [tile], 1000)
  expect canvas == [0, 0, 0, 0, 0, 254, 253, 252, 0, 251, 250, 249]
}

test "a routine that runs off the end of a row is stopped before the picture beside it" {
  var canvas = List.filled(8, u8(0))
  tile = try Frame(4, 2).crop(0, 0, 2, 2)
  access = Access { space: :target(0), column: 2, row: 0, size: 1 }
  fault = Fault { instruction: 6, cause: :bad_store(access) }
  sources = [Source { bytes: photo, frame: Frame(3, 2) }]
  expect shorthand.load(invert).run(sources, edit canvas, [tile], 1000) fails Fault(found)
    and found == fault
  expect canvas == [254, 253, 0, 0, 0, 0, 0, 0]
  expect "{fault}" == "instruction 6 tried to store 1 byte at column 2 of row 0, outside target 0"
}

test "an offset can't wrap an address back into bounds" {
  expect evaluate("memory 8; int v; load8 v, memory[-2147483648 - 2147483648]") fails Fault {
    cause: :bad_load(Access { column: -4_294_967_296, .. }),
    ..,
  }

  expect evaluate("memory 8; store32 1, memory[2147483647 + 2147483647]") fails Fault {
    cause: :bad_store(Access { column: 4_294_967_294, .. }),
    ..,
  }
}

test "a store that's partly outside writes nothing" {
  var canvas = List.filled(8, u8(0))
  expect shorthand.load("target out; store32 -1, out[1, 0]")
    .run([], edit canvas, [Frame(4, 2)], 9) fails Fault { instruction: 0, .. }

  expect canvas.all(byte => byte == 0)
}

test "the memory starts each run as the data and then zeros" {
  counter = shorthand.load("""
    memory 4
    data 1 2
    int v
    load32 v, memory[0]
    store32 -1, memory[0]
    return v
    """)

  var canvas = List<u8>()
  for _ in 0..2 {
    expect counter.run([], edit canvas, [], 9).value == :int(0x0201)
  }
}

test "a routine sees what it left in its target, and not what it left in its memory" {
  counter = shorthand.load("""
    target out
    memory 1
    int a b
    load8 a, out[0, 0]
    load8 b, memory[0]
    add a, a, b
    add a, a, 5
    store8 a, out[0, 0]
    store8 a, memory[0]
    return a
    """)

  var canvas: List<u8> = [0]
  expect counter.run([], edit canvas, [Frame(1, 1)], 9).value == :int(5)
  expect counter.run([], edit canvas, [Frame(1, 1)], 9).value == :int(10)
}

test "while, if and else count the steps of a Collatz sequence" {
  text = """
    param int n
    int steps bit
    bool more is_odd
    lt more, 1, n
    while more
      bit_and bit, n, 1
      eq is_odd, bit, 1
      if is_odd
        mul n, n, 3
        add n, n, 1
      else
        div n, n, 2
      end
      add steps, steps, 1
      lt more, 1, n
    end
    return steps
    """

  expect evaluate(text, [:int(6)]).value == :int(8)
}

test "floats and bools pass in and out" {
  text = "param float x; param bool keep; select x, keep, x, 9.0; fsqrt x, x; return x"
  expect evaluate(text, [:float(2.25), :bool(true)]).value == :float(1.5)
  expect evaluate(text, [:float(2.25), :bool(false)]).value == :float(3.0)
}

test "a division by zero is a fault" {
  expect evaluate("int v; move v, 1; {each("div", "rem")} v, v, 0") fails Fault {
    instruction: 1,
    cause: :division_by_zero,
  }
}

test "each instruction uses one unit of fuel" {
  text = "int i; for i, 0, 10; end; return i"
  output = evaluate(text, fuel: 12)
  expect output.value == :int(10) and output.fuel_used == 12
  expect evaluate(text, fuel: 11) fails Fault { instruction: 2, cause: :out_of_fuel }
  expect evaluate("while true; end") fails Fault { cause: :out_of_fuel, .. }
}

test "a call that doesn't suit the routine is refused" {
  expect evaluate("param int n") fails Mismatch.arguments
  expect evaluate("param int n", [:float(1.0)]) fails Mismatch.arguments
  expect evaluate(invert) fails Mismatch.window_count

  var canvas = List.filled(6, u8(0))
  expect shorthand.load(invert).run(
    [Source { bytes: photo, frame: Frame(4, 2) }],
    edit canvas,
    [Frame(3, 2)],
    99,
  ) fails Mismatch.outside_buffer(:source(0))

  expect shorthand.load(invert).run(
    [Source { bytes: photo, frame: Frame(3, 2) }],
    edit canvas,
    [Frame(4, 2)],
    99,
  ) fails Mismatch.outside_buffer(:target(0))

  expect canvas.all(byte => byte == 0)
}

test "a loop inside its windows is cleared each time that it's entered, if it has eight passes" {
  (width, expected) =
    each((8, LoopCounts { checked: 1, batched: 2 }), (7, LoopCounts { checked: 3 }))
  frame = Frame(width, 2)
  pixels = List.filled(16, u8(1))
  call = Call {
    sources: [Source { bytes: pixels, frame }],
    canvas: List.filled(16, u8(0)),
    targets: [frame],
    fuel: 99,
  }

  routine = shorthand.load(invert)
  expect call.compare_with_checked(routine).loops() == expected
  expect call.run(routine.without_fast_loops()).loops() == LoopCounts { checked: 3 }
}

test "a loop that can't be cleared still runs, if the addresses that it really uses are inside" {
  output = evaluate("""
    memory 4
    data 2 0 3 1
    int i at
    for i, 0, 51
      load8 at, memory[at]
    end
    return at
    """)

  expect output.value == :int(1) and output.loops == LoopCounts { checked: 1 }
}

test "a loop over every int is only run for as long as the fuel lasts" {
  expect evaluate("int i; for i, -2147483648, 2147483647; end") fails Fault {
    instruction: 1,
    cause: :out_of_fuel,
  }
}

// Says which version a loop of 600 passes takes, having checked that it gives the checked answer.
// `near` overlaps `out`, one byte further on.
fn version_of(body: Str) -> Str {
  loaded = shorthand.load("""
    source photo
    target out near
    memory 1024
    int i x a b
    for i, 0, 600
      shl x, i, 2
      {body}
    end
    return a
    """)

  pixels = List.filled_by(4900, i => u8.wrap(i * i / 7))
  frame = Frame(2410, 2)
  call = Call {
    sources: [Source { bytes: pixels, frame }],
    canvas: pixels,
    targets: [frame, Frame { ..frame, start: 1 }],
  }

  loops = call.compare_with_checked(loaded).output().loops
  if loops.batched == 1 { "batched" } else if loops.chained == 1 { "chained" } else { "checked" }
}

test "a loop whose passes are independent runs in batches" {
  expect version_of(
    each(
      "load8 a, photo[i + 1, 0]; store8 a, out[i, 0]",
      "load8 a, out[i, 0]; add a, a, 1; store8 a, out[i, 0]",
      "load8 a, out[x, 0]; load8 b, out[x + 2, 0]; store8 b, out[x, 0]; store8 a, out[x + 2, 0]",
      "load8 a, out[i + 1, 0]; store8 a, out[i, 1]",
      "load8 b, photo[i, 0]; add a, a, b; store32 a, out[x, 0]",
      "load8 a, photo[i, 0]; store8 i, out[a, 0]",
      "store32 i, out[i, 0]",
    )
  ) == "batched"
}

test "a loop whose passes depend on each other runs in order" {
  expect version_of(
    each(
      "load8 a, out[i, 0]; store8 a, out[i + 1, 0]",
      "load8 a, out[i, 0]; store8 a, near[i, 0]",
      "load32 a, out[x, 0]; store32 a, out[x + 1, 0]",
      "store8 1, out[i, 0]; store8 2, out[x, 0]",
      "load8 a, memory[0]; add a, a, 3; store8 a, memory[0]",
      "load8 b, photo[i, 0]; load8 a, memory[b]; add a, a, 1; store8 a, memory[b]",
      "store8 a, out[i, 0]; load8 a, photo[i, 0]",
      "load8 b, out[i, 1]; add b, b, a; shr a, b, 1; store8 a, out[i, 1]; load8 b, out[i, 1]",
      "move b, a; move a, i; store8 b, out[i, 0]",
    )
  ) == "chained"
}

test "a long body is cleared, until it has over 1,024 values" {
  expect version_of("load8 a, photo[i, 0]; store8 a, out[i, 0];".repeat(520)) == "checked"
  expect version_of("load8 a, photo[i, 0]; store8 a, out[i, 0];".repeat(300)) == "batched"
}

test "whatever the fuel, a fast loop stops where a checked one does, with the same bytes written" {
  frame = Frame(9, 2)
  pixels = List.filled(18, u8(1))
  call = Call {
    sources: [Source { bytes: pixels, frame }],
    canvas: List.filled(18, u8(0)),
    targets: [frame],
    fuel: each(0..82),
  }

  outcome = call.compare_with_checked(shorthand.load(invert))
  expect (outcome.ending is :output(_)) == (call.fuel >= 79)
}

test "threads share one routine, and each writes its own band of a picture" {
  shared_routine = shorthand.load(invert)
  pixels = List.filled_by(400, at => u8.wrap(at))
  var canvas = List.filled(400, u8(0))
  canvas.parallel_chunks(100, (start, edit band) => {
    source = Source { bytes: pixels[start..start + 100], frame: Frame(50, 2) }
    _ = shared_routine.run([source], edit band, [Frame(50, 2)], 1000)
  })

  expect canvas == pixels.map(byte => 255 - byte)
}

test "a short loop with too many accesses to compare runs in order" {
  body = "load8 a, memory[0]; add a, a, 1; store8 a, memory[0];".repeat(10)
  output = evaluate("memory 1; int i a; for i, 0, 8; {body}end; return a")
  expect output.value == :int(80) and output.loops == LoopCounts { chained: 1 }
}

test "short loops that would unroll to billions of passes don't hold up a load" {
  counters = List.filled_by(12, depth => "c{depth}")
  nest = counters.map(counter => "for {counter}, 0, 16;").join("") + "end;".repeat(12)
  expect evaluate("int {counters.join(" ")}; {nest.repeat(50)}") fails Fault {
    cause: :out_of_fuel,
    ..,
  }
}

// Expects a nest to do the same with fast loops, with threads as well, and with neither.
fn compare_nest(
  before: Str,
  body: Str,
  after: Str,
  rows: Extent = 40,
  columns: Extent = 20,
  photo_rows: Extent = 310,
) {
  loaded = shorthand.load("""
    source photo
    target out
    memory 1024
    int x y a b c
    bool p
    for y, 0, {rows}
      {before}
      for x, 0, {columns}
        {body}
      end
      {after}
    end
    store32 b, out[0, 309]
    load32 b, memory[0]
    store32 b, out[4, 309]
    """)

  pixels = List.filled_by(1100 * 310, i => u8.wrap(i * i / 7))
  call = Call {
    sources: [Source { bytes: pixels, frame: Frame(1100, photo_rows) }],
    canvas: pixels,
    targets: [Frame(1100, 310)],
  }

  for version in [loaded, loaded.eagerly_shared()] { _ = call.compare_with_checked(version) }
}

test "rows that are cleared together act as they would one by one" {
  (before, body, after) = each(
    ("", "load8 a, photo[x, y]; store8 a, out[y, x]", ""),
    ("", "load8 a, photo[x, b]; store8 a, out[x, y]", "add b, b, 1"),
    ("move a, y", "store8 a, out[x, y]; add a, a, y", ""),
    ("move a, y", "load8 b, photo[x, y]; add a, a, b; store16 a, out[y, x]; move b, 0", ""),
    (
      "move a, 9",
      "load8 b, out[x, y]; mul a, a, b; add a, a, x; store8 a, out[x, y]; move b, 0",
      "",
    ),
    ("move a, 1; move b, y", "store8 b, out[x, y]; move b, a; load8 a, photo[x, y]", "move b, 0"),
    ("load8 a, out[3, y]", "store8 a, out[x, y]", ""),
    ("add b, y, 1", "load8 a, out[x, y]; store8 a, out[x + 1, b]", ""),
    ("", "add a, x, y; store8 x, out[a, 0]", ""),
    ("mul b, b, 3; add b, b, 1", "store8 b, out[x, y]", ""),
  )

  compare_nest(before, body, after)
}

test "work is only reordered where no pass could tell" {
  (before, body, rows, columns) = each(
    // Rows that meet.
    ("shl c, y, 1", "load8 a, out[x, y]; store8 a, out[x, c]", 40, 20),
    ("", "add a, x, y; store8 x, out[a, 0]", 3, 300),
    // A count that's stored to between its load and its store.
    (
      "",
      "load8 c, photo[x, y]; load8 a, out[c, 0]; store8 9, out[c, 0]; add a, a, 1; store8 a, out[c, 0]",
      3,
      20,
    ),
    // Stores that adjoin, under different conditions.
    ("", "shl a, x, 1; lt p, x, y; if p; store8 1, out[a, y]; end; store8 2, out[a + 1, y]", 9, 20),
    // A sweep that reads what it has just stored, and one that swaps its registers.
    ("move a, y", "store8 a, out[x, y]; load8 c, out[x, y]; mul a, c, 3", 9, 20),
    (
      "move a, y; move c, 99",
      "store8 a, out[x, y]; move b, a; move a, c; move c, b; move b, 0",
      9,
      20,
    ),
    // A row whose fuel depends on a pixel.
    ("load8 a, photo[1, y]; lt p, a, 99; if p; move a, 0; end", "store8 a, out[x, y]", 40, 20),
    // Threads can't have columns of the canvas, or write the memory.
    ("", "load8 a, photo[x, y]; store8 a, out[y, x]", 70, 20),
    (
      "",
      "load8 c, photo[x, y]; store8 c, out[x, y]; load8 a, memory[c]; add a, a, 1; store8 a, memory[c]",
      70,
      20,
    ),
    // One byte doesn't decide these, since the table moves, or a register outlives the loop.
    ("", "load8 a, photo[x, y]; load8 a, photo[a, y]; store8 a, out[x, y]", 60, 20),
    ("", "load8 b, photo[x, y]; store8 b, out[x, y]", 1, 1030),
  )

  compare_nest(before, body, if columns < 1000 { "move b, 0" } else { "" }, rows, columns)
}

test "the rows before a fault are all written" {
  compare_nest("", "load8 a, photo[x, y]; store8 a, out[x, y]", "", photo_rows: each(0..40))
}

test "a column that spans can't follow is measured" {
  column = each(
    "float f; to_float f, i; fmul f, f, 4.02; to_int x, f",
    "bool p; lt p, i, 599; mul a, i, 9000; select x, p, x, 2409; lt p, i, 1; select x, p, a, x",
  )

  // Nothing uses what the load gets.
  expect version_of("{column}; {each("store8 i", "load8 b")}, out[x, 0]") == "batched"
}

test "a long loop that's measured still faults on its last pass" {
  text = """
    memory 8
    int i x
    bool p
    for i, 0, 70000
      lt p, i, 69999
      select x, p, 7, 8
      store8 1, memory[x]
    end
    """

  expect evaluate(text, fuel: 1 << 30) fails Fault { instruction: 3, cause: :bad_store(_) }
}

test "a tall nest that's measured still faults in its last row" {
  text = """
    target out
    int x y row level
    bool p
    for y, 0, 70000
      lt p, y, 69999
      select row, p, y, 70000
      for x, 0, 8
        load8 level, out[x, row]
      end
    end
    """

  var canvas = List.filled(8 * 70_001, u8(0))
  expect shorthand.load(text).run([], edit canvas, [Frame(8, 70_000)], 1 << 30) fails Fault {
    instruction: 4,
    cause: :bad_load(_),
  }
}

test "a count whose place steps along is still added to on each pass" {
  text = """
    source photo
    memory 1024
    int i at place level count
    for i, 0, 1024
      load8 level, photo[i, 0]
      move place, at
      add at, at, 1
      load8 count, memory[place]
      add count, count, level
      store8 count, memory[place]
    end
    load32 count, memory[1020]
    return count
    """

  pixels = List.filled_by(1024, i => u8.wrap(i))
  var canvas = List<u8>()
  output = shorthand.load(text)
    .run([Source { bytes: pixels, frame: Frame(1024, 1) }], edit canvas, [], 9000)
  expect output.value == :int(i32.wrap(0xfffe_fdfc))
}

// The same routine, whose rows are shared among threads however little work they are.
fn Routine.eagerly_shared(self) -> Routine {
  Routine { ..self, plans: Plans { ..@plans, part_work: 0 } }
}

test "rows that are shared among threads act as they would one by one" (seed: u32) {
  case = each(
    nests.generate(seed, 6000, min_rows: 65),
    tangles.generate(seed, 70),
    recurrences.generate(seed, 130, 70, strays: true),
  )
  comparison.compare_with_checked(case.routine().eagerly_shared(), case)
}

test "and they leave the same parameters" (seed: u32, choice: u32) {
  plain = each(nests.generate(seed, 6000, min_rows: 66), tangles.generate(seed, 70))
  case = plain.with_parameters(choice)
  comparison.compare_with_checked(case.routine().eagerly_shared(), case)
}

test "sharing rows among threads doesn't change a report" (seed: u32) {
  case = nests.generate(seed, 6000, min_rows: 65)
  loaded = case.routine()
  expect case.call().profile(loaded.eagerly_shared()).0 == case.call().profile(loaded).0
}

test "a sum that was simplified away doesn't take its operands with it" {
  first = "shl a, x, 1; store8 0, out[a + 2, y]; store8 y, out[a + 3, y]"
  second = "store8 2, out[a + 3, y]; store8 y, out[a + 2, y]; store8 0, out[a + 1, y]"
  compare_nest("", "{first}; {second}; store8 y, out[a, y]", "")
}

// How the loops of a routine were run, on a target of 4 bytes.
fn loops_of(code: Str) -> LoopCounts {
  var canvas = List.filled(4, u8(0))
  shorthand.load("target out; int x p u m; {code}").run([], edit canvas, [Frame(4, 1)], 9000).loops
}

test "a register that every pass leaves as it was doesn't keep a loop from being cleared" {
  update = each("add p, p, 0", "sub p, p, 0", "add p, p, 3; sub p, p, 3", "move p, p")
  expect loops_of("for x, 0, 64; store8 x, out[p, 0]; {update}; end") == LoopCounts { batched: 1 }
}

test "a short loop is unrolled, even where it could be taken for a row" {
  short_loop = each("move m, 3; for u, 0, m", "add m, p, 3; for u, p, m")
  loops = loops_of("move p, 1; for x, 0, 64; {short_loop}; store8 x, out[u, 0]; end; end")
  expect loops == LoopCounts { batched: 1 }
}

test "a count that's loaded once for a row is only added to once" {
  before = "load8 c, photo[0, y]; load8 a, out[c, 0]"
  compare_nest(before, "add b, a, 1; store8 b, out[c, 0]", "move b, 0")
}

test "a chain with no steps still hands its registers over on each pass" {
  passes = each(8, 9, 256, 257)
  swap = "move c, a; move a, b; move b, c"
  output = evaluate("int i a b c; move a, 5; for i, 0, {passes}; {swap}; end; return a", fuel: 9000)
  expect output.loops == LoopCounts { chained: 1 }
  expect output.value == :int(if passes % 2 == 0 { 5 } else { 0 })
}

// How the loops of a routine were run, if it's told that `p` is false.
fn loops_skipping(code: Str) -> LoopCounts {
  text = "param bool p; memory 1024; int x y a; {code}"
  evaluate(text, [:bool(false)], fuel: 1_000_000).loops
}

test "a loop stays checked if a fast one would do far more work than its fuel pays for" {
  lookups = "load8 a, memory[a];".repeat(50)

  // Two rows side by side would each make 50 loads, for two units of fuel.
  two_rows = "for y, 0, 2; move a, y; for x, 0, 99; if p; bit_and a, a, 7; {lookups} end; end; end"
  expect loops_skipping(two_rows) == LoopCounts { checked: 3 }

  // A branch that's never taken adds nothing to the most fuel, but its accesses have to be cleared.
  never_taken = "for x, 0, 8; move a, x; if false; {lookups} end; end"
  expect loops_skipping(never_taken) == LoopCounts { checked: 1 }

  // Every way through these uses the same fuel, but a chain would go all 16 ways.
  var choices = "mul a, a, a; bit_xor a, a, K;"
  for _ in 0..4 {
    choices = "if p; {choices.replace("K", "1K")} else; {choices.replace("K", "2K")} end;"
  }

  expect loops_skipping("for x, 0, 99; {choices.replace("K", "")} end") == LoopCounts { checked: 1 }
}

test "a short loop that's long enough for a row is unrolled, if such rows would meet" {
  passes = each(7, 8, 16)
  smear = "for x, 0, 64; for y, 0, {passes}; add a, x, y; store8 x, memory[a]; end; end"
  expect loops_skipping(smear) == LoopCounts { chained: 1 }
}

test "each source is read from its own buffer, in every kind of loop" {
  body = each(
    // A batch, a gather, a byte table, a count, a sweep and a chain.
    "load16 a, photo[x, y]; store8 a, out[x, y]",
    "load8 a, photo[x, y]; shr a, a, 4; load8 a, photo[a, a]; store8 a, out[x, y]",
    "load8 a, photo[x, y]; store8 a, out[x, y]",
    "load8 a, photo[x, y]; shr a, a, 4; load8 b, out[a, 0]; add b, b, 1; store8 b, out[a, 0]",
    "load8 b, photo[x, y]; add a, a, b; store8 a, out[x, y]",
    "bit_and b, b, 15; load8 b, photo[b, y]; store8 b, out[x, y]",
  )

  pixels = List.filled_by(3000, i => u8.wrap(i * i / 7))
  others = pixels.map(byte => ~byte)
  wanted = Source { bytes: pixels, frame: Frame(21, 130) }
  decoy = Source { bytes: others, frame: Frame(22, 130) }
  code = "target out; int x y a b; for y, 0, 130; move a, y; for x, 0, 20; {body}; end; end"
  var expected = List.filled(2600, u8(0))
  _ = shorthand.load("source photo; {code}").run([wanted], edit expected, [Frame(20, 130)], 100_000)

  loaded = shorthand.load("source before photo after; {code}")
  for version in [loaded, loaded.eagerly_shared(), loaded.without_fast_loops()] {
    var canvas = List.filled(2600, u8(0))
    _ = version.run([decoy, wanted, decoy], edit canvas, [Frame(20, 130)], 100_000)
    expect canvas == expected
  }
}

test "threads read the memory as the run has left it, however many sources there are" {
  count = each(0, 1, 255)
  declarations = List.filled_by(count, at => "source s{at};").join("")
  code = "{declarations} target out; memory 20; int x y a; for x, 0, 20; store8 x, memory[x]; end;"
    + "for y, 0, 130; for x, 0, 20; load8 a, memory[x]; store8 a, out[x, y]; end; end"
  sources = List.filled(count, Source { bytes: photo, frame: Frame(6, 1) })
  var canvas = List.filled(2600, u8(0))
  _ = shorthand.load(code).eagerly_shared().run(sources, edit canvas, [Frame(20, 130)], 100_000)

  expect canvas == List.filled_by(2600, at => u8(at % 20))
}
