// Runs generated routines on the package and on the model, and compares all that a host can see.
import random
import ../assembler
import ../pixelbox { Fault, Frame, Output, Profile, Routine, Source, Type, Value }
import ./cases { Case }
import ./generator
import ./model { Ending, Model }
import ./nests
import ./tangles
import ./wild

fn frame(case: Case, name: Str) -> Frame {
  area = case.areas.get(name) else panic("an unknown space")
  Frame { start: area.start, width: area.width, height: area.height, stride: area.stride }
}

fn text_of(case: Case) -> Text { (case.declarations() + case.lines).join("\n") }

fn bytecode(case: Case) -> List<u8> { assembler.assemble(text_of(case)).bytes }

pub fn load(case: Case) -> Routine { pixelbox.load(bytecode(case), cases.memory_size) }

fn targets_of(case: Case) -> List<Frame> {
  [frame(case, "out"), frame(case, "other"), frame(case, "report")]
}

// The values of the case's parameters, if they have these bits.
fn values_of(case: Case, bits: [Int]) -> List<Value> {
  names = case.arguments.keys()
  List.filled_by(bits.size, at => match cases.type_of(names[at]) {
    "float" => Value.float(F32.from_bits(u32.wrap(bits[at])))
    "bool" => Value.bool(bits[at] == 1)
    else => Value.int(i32(bits[at]))
  })
}

fn arguments_of(case: Case) -> List<Value> { values_of(case, case.arguments.values()) }

// NaN isn't equal to itself, so values are compared in this form.
fn exactly(values: [Value]) -> List<(Type, i32)> {
  values.map(value => (value.kind(), value.bits()))
}

pub fn run(routine: Routine, case: Case, edit canvas: [u8]) -> Output {
  sources = [Source { bytes: case.buffers[cases.picture], frame: frame(case, "photo") }]
  routine.run(sources, edit canvas, targets_of(case), case.fuel, arguments_of(case))
}

// Profiles a routine, having checked that it ends as it does by `run`, with the same bytes written.
pub fn profile(routine: Routine, case: Case) -> Profile {
  sources = [Source { bytes: case.buffers[cases.picture], frame: frame(case, "photo") }]
  var canvas = copy case.buffers[cases.canvas], expected = copy canvas
  found = routine.profile(sources, edit canvas, targets_of(case), case.fuel, arguments_of(case))
  {
    output = run(routine, case, edit expected)
    expect found.ending is :output(profiled)
      and Output { ..profiled, parameters: [] } == Output { ..output, parameters: [] }
      and exactly(profiled.parameters) == exactly(output.parameters)
    expect found.report.fuel_used == output.fuel_used
  } catch Fault(fault) {
    expect found.ending == :fault(fault)
  }

  expect canvas == expected
  found
}

data Answer { ending: Ending, parameters: List<(Type, i32)> }

fn answer(routine: Routine, case: Case, edit canvas: [u8]) -> Answer {
  output = run(routine, case, edit canvas) catch Fault(fault) {
    ending: Ending = match fault.cause {
      :bad_load(access) | :bad_store(access) =>
        :outside(fault.instruction, access.column, access.row)
      :division_by_zero => :divided_by_zero(fault.instruction)
      :out_of_fuel => :ran_dry(fault.instruction)
    }

    return Answer { ending, parameters: [] }
  }

  Answer { ending: :finished(output.fuel_used), parameters: exactly(output.parameters) }
}

pub fn compare_with_model(case: Case) {
  trace(text_of(case))
  var plain = Model { buffers: case.buffers, areas: case.areas, registers: case.arguments }
  ending = plain.run(case.lines, case.fuel)
  given_back = values_of(case, plain.given_back(case.arguments.keys(), ending))
  expected = Answer { ending, parameters: exactly(given_back) }
  for routine in [load(case), load(case).without_fast_loops()] {
    var canvas = copy case.buffers[cases.canvas]
    expect answer(routine, case, edit canvas) == expected
    expect canvas == plain.buffers[cases.canvas]
  }
}

test "a routine ends as the model says, with the same bytes written" (seed: u32) {
  compare_with_model(generator.generate(seed))
}

test "so does a nest of loops" (seed: u32) { compare_with_model(nests.generate(seed, 200)) }

test "so does a tangle" (seed: u32) { compare_with_model(tangles.generate(seed, 9)) }

test "a routine gives back the parameters that the model says" (seed: u32, choice: u32) {
  case = each(
    generator.generate(seed),
    nests.generate(seed, 200),
    tangles.generate(seed, 9),
    wild.generate(seed),
  )
  compare_with_model(case.with_parameters(choice))
}

pub fn compare_with_checked(routine: Routine, case: Case) {
  trace(text_of(case))
  var canvas = copy case.buffers[cases.canvas], expected = copy case.buffers[cases.canvas]
  expect answer(routine, case, edit canvas)
    == answer(routine.without_fast_loops(), case, edit expected)
  expect canvas == expected
}

test "a large nest ends as it does when it's checked, with the same bytes written" (seed: u32) {
  case = nests.generate(seed, 9000)
  compare_with_checked(load(case), case)
}

test "and it gives back the same parameters" (seed: u32, choice: u32) {
  case = nests.generate(seed, 9000).with_parameters(choice)
  compare_with_checked(load(case), case)
}

test "any routine that's well typed loads, and ends as it does when it's checked" (seed: u32) {
  case = wild.generate(seed)
  compare_with_checked(load(case), case)
}

test "the generated nests take every version of a loop, and some fault" {
  outputs = List.filled_by(100, seed => seed).filter_map(seed => {
    case = nests.generate(u32(seed), 600)
    var canvas = copy case.buffers[cases.canvas]
    run(load(case), case, edit canvas) catch _ { return none }
  })

  // Two batched loops fill and report the memory.
  expect 50 < outputs.size < 95
  expect outputs.count(output => output.loops.batched > 2) > 20
  expect outputs.count(output => output.loops.chained > 0) > 10
}

test "the tangles take every version of a loop" {
  counts = List.filled_by(100, seed => seed).filter_map(seed => {
    case = tangles.generate(u32(seed), 9)
    var canvas = copy case.buffers[cases.canvas]
    run(load(case), case, edit canvas).loops catch _ { return none }
  })

  // One batched loop reports the memory, and the loop of rows counts as checked.
  expect counts.count(loops => loops.batched > 1) > 10
  expect counts.count(loops => loops.chained > 0) > 30
  expect counts.any(loops => loops.checked > 1)
}

test "the generated routines end in every way" {
  endings = List.filled_by(200, seed => {
    case = generator.generate(u32(seed))
    var canvas = copy case.buffers[cases.canvas]
    answer(load(case), case, edit canvas).ending
  })

  expect endings.count(end => end is :finished(_)) > 100
  expect endings.count(end => end is :outside(..)) > 15
  expect endings.any(end => end is :divided_by_zero(_))
  expect endings.any(end => end is :ran_dry(_))
}

test "the generated routines take every version of a loop" {
  counts = List.filled_by(200, seed => seed).filter_map(seed => {
    case = generator.generate(u32(seed))
    var canvas = copy case.buffers[cases.canvas]
    output = run(load(case), case, edit canvas) catch _ { return none }
    output.loops
  })

  // Every routine ends with a batched loop, which reports its memory.
  expect counts.count(loops => loops.batched > 1) > 30
  expect counts.count(loops => loops.chained > 0) > 30
  expect counts.count(loops => loops.checked > 0) > 30
}

// Changes a few bytes of a generated routine, until it finds a version that loads.
fn damaged(case: Case, seed: u32) -> Routine {
  var rng = random.new(seed)
  original = bytecode(case)
  loop {
    var bytes = copy original
    for _ in 0..=rng.below(4) {
      bytes[rng.below(bytes.size)] = u8(rng.below(if rng.chance(0.7) { 20 } else { 256 }))
    }

    routine = pixelbox.load(bytes, 100_000) catch _ { continue }
    if routine.parameters().is_empty()
        and routine.source_count() == 1
        and routine.target_count() == 3 {
      return routine
    }
  }
}

// Returns the buffer with every byte inverted, apart from those in the named windows.
fn inverted_outside(case: Case, buffer: [u8], windows: [Str]) -> List<u8> {
  var inverted = buffer.map(byte => ~byte)
  for name in windows {
    Frame { start, width, height, stride } = frame(case, name)
    for row in 0..height {
      first = start + row * stride
      inverted[first..first + width].copy_from(buffer[first..first + width])
    }
  }

  inverted
}

test "a damaged routine can't change or see a byte outside its windows" (seed: u32, damage: u32) {
  case = each(
    generator.generate(seed),
    Case { ..nests.generate(seed, 600), fuel: 100_000 },
    tangles.generate(seed, 9),
  )
  routine = damaged(case, damage)
  targets: List<Str> = ["out", "other", "report"]
  var canvas = copy case.buffers[cases.canvas]
  expected = answer(routine.without_fast_loops(), case, edit canvas)

  // The same windows, in pictures whose other bytes are all different.
  var other = copy case
  other.buffers[cases.picture] = inverted_outside(case, case.buffers[cases.picture], ["photo"])
  var other_canvas = inverted_outside(case, case.buffers[cases.canvas], targets)
  expect answer(routine, other, edit other_canvas) == expected

  // A stray write would leave the same byte in both, and a stray read would spread the difference.
  expect other_canvas == inverted_outside(case, canvas, targets)
}
