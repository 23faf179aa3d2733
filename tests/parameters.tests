// Checks the parameters that small routines give back.
import ../assembler
import ../pixelbox { Fault, Frame, LoopCounts, Output, Routine, Source, Value }
import ./calls { Call }
import ./shorthand

const four_levels: [u8] = [10, 200, 30, 40]

fn load(parameters: Str, code: Str) -> Routine {
  text = "source photo; {parameters}; int x v; bool c; {code}"
  shorthand.load(text)
}

// Runs a routine on a photo of one row, having checked that `profile` gives the same output.
fn run(
  routine: Routine,
  arguments: [Value],
  pixels: [u8] = four_levels,
  fuel: Size = 9000,
) -> Output {
  photo = Source { bytes: pixels, frame: Frame(pixels.size, 1) }
  (_, outcome) = Call { sources: [photo], fuel, arguments }.profile(routine)
  outcome.output()
}

test "a routine gives back two values, which can be the arguments of another run" {
  routine = load(
    "param int low high",
    "for x, 0, 4; load8 v, photo[x, 0]; min low, low, v; max high, high, v; end",
  )

  first = run(routine, [:int(255), :int(0)])
  expect first.parameters == [:int(10), :int(200)]
  expect first.value is none and first.fuel_used == 17
  expect run(routine, first.parameters, [5, 6, 7, 8]).parameters == [:int(5), :int(200)]
}

test "each value has its parameter's type, and one that isn't written is as it was given" {
  routine = load(
    "param int gain; param float scale; param bool flag",
    "fmul scale, scale, 2.0; negate flag, flag",
  )

  output = run(routine, [:int(7), :float(1.5), :bool(false)])
  expect output.parameters == [:int(7), :float(3.0), :bool(true)]
}

test "parameters are given back by a return, and by running past the last instruction" {
  routine = load(
    "param int at",
    "for x, 0, 4; load8 v, photo[x, 0]; lt c, 128, v; if c; move at, x; return v; end; end; move at, -1",
  )

  found = run(routine, [:int(99)])
  expect found.value == :int(200) and found.parameters == [:int(1)] and found.fuel_used == 10
  missed = run(routine, [:int(99)], [0, 0, 0, 0])
  expect missed.value is none and missed.parameters == [:int(-1)] and missed.fuel_used == 18
}

test "being a loop's counter counts as being written" {
  (code, last) = each(("for n, 0, 3; end", 3), ("for n, 5, 2; end", 5), ("for n, 0, 300; end", 300))
  expect run(load("param int n", code), [:int(9)]).parameters == [:int(i32(last))]
}

test "a routine with no instructions gives back its argument, even with no fuel" {
  expect run(load("param int n", ""), [:int(9)], fuel: 0).parameters == [:int(9)]
}

test "a routine with no parameters gives back an empty list" {
  output = run(load("", "return 6"), [])
  expect output.value == :int(6) and output.parameters.is_empty()
}

test "a run changes neither the routine nor the host's arguments" {
  routine = load("param int n", "add n, n, 1")
  arguments: List<Value> = [:int(41)]
  for _ in 0..2 {
    expect run(routine, arguments, fuel: 1).parameters == [:int(42)]
  }
}

test "a fault says nothing of the parameters" {
  expect run(load("param int n", "move n, 5; load8 v, photo[4, 0]"), [:int(9)]) fails Fault(fault)
    and "{fault}" == "instruction 1 tried to load 1 byte at column 4 of row 0, outside source 0"
}

test "a cleared loop gives back a parameter that no instruction reads" {
  (body, last, loops) = each(
    ("move n, x", 299, LoopCounts { batched: 1 }),
    ("load8 n, photo[x, 0]", 43, LoopCounts { batched: 1 }),
    ("load8 v, photo[x, 0]; lt c, 128, v; if c; move n, x; end", 255, LoopCounts { chained: 1 }),
    ("load8 v, photo[x, 0]; lt c, 255, v; if c; move n, x; end", 9, LoopCounts { chained: 1 }),
  )

  routine = load("param int n", "for x, 0, 300; {body}; end; {each("", "return 0; move n, 0")}")
  output = run(routine, [:int(9)], List.filled_by(300, at => u8.wrap(at)))
  expect output.parameters == [:int(i32(last))] and output.loops == loops
}

test "all 256 registers can be parameters, and any float comes back as it was" (number: F32) {
  names = List.filled_by(255, at => "r{at}").join(" ")
  routine = shorthand.load("param int {names}; param float f")
  var arguments = List.filled_by(255, at => Value.int(i32(at))), canvas = List<u8>()
  arguments.push(:float(each(number, -0.0, F32.infinity(), F32.from_bits(0x7fc0_0000))))
  given = routine.run([], edit canvas, [], 0, arguments).parameters
  expect given.map(value => value.kind()) == routine.parameters()
  expect given.map(value => value.bits()) == arguments.map(value => value.bits())
}

test "rows give back what checked code does, wherever a parameter is written among them" {
  write = each(
    "move n, y",
    "move n, 5",
    "load8 n, photo[y, 0]",
    "for n, 0, 2; end",
    "for v, 0, 0; move n, 1; end",
  )
  ways: List<Text> = ["", write, "lt c, y, 3; if c; {write}; end", "if flag; {write}; end"]
  inside = each(
    ways + ["add n, x, y", "load8 v, photo[x, 0]; add n, n, v", "lt c, x, y; if c; move n, x; end"]
  )
  code = "int y; for y, 0, 9; {each(ways)}; for x, 0, 20; {inside}; end; {each(ways)}; end"
  routine = load("param int n; param bool flag", code)
  arguments: List<Value> = [:int(77), :bool(each(false, true))]
  pixels = List.filled_by(20, at => u8(100 + at))
  call = Call { sources: [Source { bytes: pixels, frame: Frame(20, 1) }], arguments }
  expect call.compare_with_checked(routine).ending is :output(_)
  for version in [routine, routine.without_fast_loops()] { _ = call.profile(version) }
}

const readme: [u8] = embed "../README.md"

test "README.md's plug-in gives back the darkest and brightest levels" {
  text = readme.utf8_lossy()
  plug_in = try (try text.cut_text("## Giving back several values").1).split_text("```").get(1)
  routine = pixelbox.load(assembler.assemble(plug_in).bytes, max_memory: 0)
  first = run(routine, [:int(255), :int(0)])
  both = run(routine, first.parameters, [5, 6, 7, 8])
  [:int(low), :int(high)] = both.parameters else panic("it was given two ints")
  expect "{low} to {high}" == "5 to 200"
}
