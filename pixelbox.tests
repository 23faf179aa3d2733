// The public calls, as a host uses them. tests/ goes further into each subject.
import ./tests/calls { Call, evaluate }
import ./tests/shorthand

const invert = """
  source photo
  target out
  int w h x y v
  width w, photo
  height h, photo
  for y, 0, h
    for x, 0, w
      load8 v, photo[x, y]
      sub v, 255, v
      store8 v, out[x, y]
    end
  end
  """

const photo: [u8] = [1, 2, 3, 4, 5, 6]

// Windows and memory

test "a routine reads a source and writes a tile of the canvas" {
  var canvas = List.filled(12, u8(0))
  tile = try Frame(4, 3).crop(1, 1, 3, 2)
  _ = shorthand.load(invert)
    .run([Source { bytes: photo, frame: Frame(3, 2) }], edit canvas, [tile], 1000)
  expect canvas == [0, 0, 0, 0, 0, 254, 253, 252, 0, 251, 250, 249]
}

test "a routine that runs off the end of a row is stopped before the picture beside it" {
  var canvas = List.filled(8, u8(0))
  tile = try Frame(4, 2).crop(0, 0, 2, 2)
  access = Access { space: :target(0), column: 2, row: 0, size: 1 }
  fault = Fault { instruction: 6, cause: :bad_store(access) }
  sources = [Source { bytes: photo, frame: Frame(3, 2) }]
  expect shorthand.load(invert).run(sources, edit canvas, [tile], 1000) fails Fault(found)
    and found == fault
  expect canvas == [254, 253, 0, 0, 0, 0, 0, 0]
  expect "{fault}" == "instruction 6 tried to store 1 byte at column 2 of row 0, outside target 0"
}

test "an offset can't wrap an address back into bounds" {
  expect evaluate("memory 8; int v; load8 v, memory[-2147483648 - 2147483648]") fails Fault {
    cause: :bad_load(Access { column: -4_294_967_296, .. }),
    ..,
  }

  expect evaluate("memory 8; store32 1, memory[2147483647 + 2147483647]") fails Fault {
    cause: :bad_store(Access { column: 4_294_967_294, .. }),
    ..,
  }
}

test "a store that's partly outside writes nothing" {
  var canvas = List.filled(8, u8(0))
  expect shorthand.load("target out; store32 -1, out[1, 0]")
    .run([], edit canvas, [Frame(4, 2)], 9) fails Fault { instruction: 0, .. }

  expect canvas.all(byte => byte == 0)
}

test "an empty window has a size, but no byte to load" {
  nothing = List<u8>()
  call = Call {
    sources: [Source { bytes: nothing, frame: Frame(0, 5) }],
    arguments: [:int(9), :int(9)],
  }

  code = "source photo; param int w h; width w, photo; height h, photo"
  output = call.run(shorthand.load(code)).output()
  expect output.fuel_used == 2 and output.parameters == [:int(0), :int(5)]
  expect call.run(shorthand.load("{code}; load8 w, photo[0, 0]")).ending is :fault(fault)
    and "{fault}" == "instruction 2 tried to load 1 byte at column 0 of row 0, outside source 0"
}

test "the memory starts each run as the data and then zeros" {
  counter = shorthand.load("""
    memory 4
    data 1 2
    int v
    load32 v, memory[0]
    store32 -1, memory[0]
    return v
    """)

  var canvas = List<u8>()
  for _ in 0..2 {
    expect counter.run([], edit canvas, [], 9).value == :int(0x0201)
  }
}

test "a routine sees what it left in its target, and not what it left in its memory" {
  counter = shorthand.load("""
    target out
    memory 1
    int a b
    load8 a, out[0, 0]
    load8 b, memory[0]
    add a, a, b
    add a, a, 5
    store8 a, out[0, 0]
    store8 a, memory[0]
    return a
    """)

  var canvas: List<u8> = [0]
  expect counter.run([], edit canvas, [Frame(1, 1)], 9).value == :int(5)
  expect counter.run([], edit canvas, [Frame(1, 1)], 9).value == :int(10)
}

// Values, fuel and faults

test "while, if and else count the steps of a Collatz sequence" {
  text = """
    param int n
    int steps bit
    bool more is_odd
    lt more, 1, n
    while more
      bit_and bit, n, 1
      eq is_odd, bit, 1
      if is_odd
        mul n, n, 3
        add n, n, 1
      else
        div n, n, 2
      end
      add steps, steps, 1
      lt more, 1, n
    end
    return steps
    """

  expect evaluate(text, [:int(6)]).value == :int(8)
}

test "floats and bools pass in and out" {
  text = "param float x; param bool keep; select x, keep, x, 9.0; fsqrt x, x; return x"
  expect evaluate(text, [:float(2.25), :bool(true)]).value == :float(1.5)
  expect evaluate(text, [:float(2.25), :bool(false)]).value == :float(3.0)
}

test "a NaN loses its other bits on its way to or from the host, but not inside a routine" {
  routine = shorthand.load(
    "target out; param float f; store32 f, out[0, 0]; store32 -1, out[4, 0];"
      + "load32 f, out[4, 0]; store32 f, out[8, 0]"
  )

  var canvas = List.filled(12, u8(0))
  output = routine.run([], edit canvas, [Frame(12, 1)], 9, [:float(F32.from_bits(0xffc0_0001))])
  expect canvas[..4] == [0, 0, 192, 127] and canvas[4..].all(byte => byte == 255)
  expect output.fuel_used == 4
  expect output.parameters is [:float(given)] and given.bits() == 0x7fc0_0000
}

test "a division by zero is a fault" {
  expect evaluate("int v; move v, 1; {each("div", "rem")} v, v, 0") fails Fault {
    instruction: 1,
    cause: :division_by_zero,
  }
}

test "each instruction uses one unit of fuel" {
  text = "int i; for i, 0, 10; end; return i"
  output = evaluate(text, fuel: 12)
  expect output.value == :int(10) and output.fuel_used == 12
  expect evaluate(text, fuel: 11) fails Fault { instruction: 2, cause: :out_of_fuel }
  expect evaluate("while true; end") fails Fault { cause: :out_of_fuel, .. }
}

// Refusals

test "a routine that doesn't load is told which instruction is wrong, and why" {
  (last, problem) = each(
    ("store8 v, photo[0, 0]", "it stores to source 0, which is read-only"),
    ("add v, v, f", "register 1 is of type float, which won't do here"),
    ("else", "a block isn't opened or closed properly"),
  )

  bytes = shorthand.bytecode("source photo; int v; float f; move v, 1; {last}")
  expect load(bytes, 0) fails Rejected(rejected)
    and "{rejected}" == "the routine was refused at instruction 1: {problem}"
}

test "a call that doesn't suit the routine is refused" {
  expect evaluate("param int n") fails Mismatch.arguments
  expect evaluate("param int n", [:float(1.0)]) fails Mismatch.arguments
  expect evaluate(invert) fails Mismatch.window_count

  var canvas = List.filled(6, u8(0))
  expect shorthand.load(invert).run(
    [Source { bytes: photo, frame: Frame(4, 2) }],
    edit canvas,
    [Frame(3, 2)],
    99,
  ) fails Mismatch.outside_buffer(:source(0))

  expect shorthand.load(invert).run(
    [Source { bytes: photo, frame: Frame(3, 2) }],
    edit canvas,
    [Frame(4, 2)],
    99,
  ) fails Mismatch.outside_buffer(:target(0))

  expect canvas.all(byte => byte == 0)
}

// How a call with no arguments is refused, having checked that `profile` says the same.
fn mismatch(targets: [Frame]) -> Text {
  routine = shorthand.load("target out; param int n; store8 n, out[0, 0]")
  var canvas: List<u8> = [1, 2, 3, 4]
  _ = routine.run([], edit canvas, targets, 9) catch Mismatch(refused) {
    expect routine.profile([], edit canvas, targets, 9) fails Mismatch(same) and same == refused
    expect canvas == [1, 2, 3, 4]
    return "{refused}"
  }

  "none"
}

test mismatch {
  []            => "the routine needs a different number of sources or targets"
  [Frame(5, 1)] => "the frame of target 0 doesn't fit in its buffer"
  [Frame(4, 1)] => "the arguments don't match the routine's parameters"
}

// Fast loops and threads

test "a loop inside its windows is cleared each time that it's entered, if it has eight passes" {
  (width, expected) =
    each((8, LoopCounts { checked: 1, batched: 2 }), (7, LoopCounts { checked: 3 }))
  frame = Frame(width, 2)
  pixels = List.filled(16, u8(1))
  call = Call {
    sources: [Source { bytes: pixels, frame }],
    canvas: List.filled(16, u8(0)),
    targets: [frame],
    fuel: 99,
  }

  routine = shorthand.load(invert)
  expect call.compare_with_checked(routine).loops() == expected
  expect call.run(routine.without_fast_loops()).loops() == LoopCounts { checked: 3 }
}

test "whatever the fuel, a fast loop stops where a checked one does, with the same bytes written" {
  frame = Frame(9, 2)
  pixels = List.filled(18, u8(1))
  call = Call {
    sources: [Source { bytes: pixels, frame }],
    canvas: List.filled(18, u8(0)),
    targets: [frame],
    fuel: each(0..82),
  }

  outcome = call.compare_with_checked(shorthand.load(invert))
  expect (outcome.ending is :output(_)) == (call.fuel >= 79)
}

test "threads share one routine, and each writes its own band of a picture" {
  shared_routine = shorthand.load(invert)
  pixels = List.filled_by(400, at => u8.wrap(at))
  var canvas = List.filled(400, u8(0))
  canvas.parallel_chunks(100, (start, edit band) => {
    source = Source { bytes: pixels[start..start + 100], frame: Frame(50, 2) }
    _ = shared_routine.run([source], edit band, [Frame(50, 2)], 1000)
  })

  expect canvas == pixels.map(byte => 255 - byte)
}

// The same routine, whose rows are shared among threads however little work they are. This is for
// tests/, which can't see a Routine's fields.
pub fn eagerly_shared(routine: Routine) -> Routine {
  Routine { ..routine, plans: Plans { ..routine.plans, part_work: 0 } }
}
