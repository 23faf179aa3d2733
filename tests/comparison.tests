// Runs generated routines on the package and on the model, and compares all that a host can see.
import random
import ../pixelbox { Frame, Routine }
import ./calls { Outcome, comparable, exactly }
import ./cases { Case }
import ./generator
import ./model { Ending, Model }
import ./nests
import ./tangles
import ./wild

// How a run ended, in the model's terms.
fn ending_of(outcome: Outcome) -> Ending {
  match outcome.ending {
    :output(output) => :finished(output.fuel_used)
    :fault(fault) => match fault.cause {
      :bad_load(access) | :bad_store(access) =>
        :outside(fault.instruction, access.column, access.row)
      :division_by_zero => :divided_by_zero(fault.instruction)
      :out_of_fuel => :ran_dry(fault.instruction)
    }
  }
}

pub fn compare_with_model(case: Case) {
  trace(case.text())
  var plain = Model { buffers: case.buffers, areas: case.areas, registers: case.arguments }
  ending = plain.run(case.lines, case.fuel)
  given_back = case.values(plain.given_back(case.arguments.keys(), ending))
  outcome = case.call().compare_with_checked(case.routine())
  expect ending_of(outcome) == ending
  expect comparable(outcome.ending).parameters == given_back.map(exactly)
  expect outcome.canvas == plain.buffers[cases.canvas]
}

// For a case that's too large for the model, or a routine that uses threads.
pub fn compare_with_checked(routine: Routine, case: Case) {
  trace(case.text())
  _ = case.call().compare_with_checked(routine)
}

test "a routine ends as the model says, with the same bytes written" (seed: u32) {
  compare_with_model(generator.generate(seed))
}

test "so does a nest of loops" (seed: u32) { compare_with_model(nests.generate(seed, 200)) }

test "so does a tangle" (seed: u32) { compare_with_model(tangles.generate(seed, 9)) }

test "a routine gives back the parameters that the model says" (seed: u32, choice: u32) {
  case = each(
    generator.generate(seed),
    nests.generate(seed, 200),
    tangles.generate(seed, 9),
    wild.generate(seed),
  )
  compare_with_model(case.with_parameters(choice))
}

test "a large nest ends as it does when it's checked, with the same bytes written" (seed: u32) {
  case = nests.generate(seed, 9000)
  compare_with_checked(case.routine(), case)
}

test "and it gives back the same parameters" (seed: u32, choice: u32) {
  case = nests.generate(seed, 9000).with_parameters(choice)
  compare_with_checked(case.routine(), case)
}

test "any routine that's well typed loads, and ends as it does when it's checked" (seed: u32) {
  case = wild.generate(seed)
  compare_with_checked(case.routine(), case)
}

test "the generated nests take every version of a loop, and some fault" {
  counts = List
    .filled_by(100, seed => u32(seed))
    .filter_map(seed => { nests.generate(seed, 600).run().loops() })

  // Two batched loops fill and report the memory.
  expect 50 < counts.size < 95
  expect counts.count(loops => loops.batched > 2) > 20
  expect counts.count(loops => loops.chained > 0) > 10
}

test "the tangles take every version of a loop" {
  counts = List
    .filled_by(100, seed => u32(seed))
    .filter_map(seed => { tangles.generate(seed, 9).run().loops() })

  // One batched loop reports the memory, and the loop of rows counts as checked.
  expect counts.count(loops => loops.batched > 1) > 10
  expect counts.count(loops => loops.chained > 0) > 30
  expect counts.any(loops => loops.checked > 1)
}

test "the generated routines end in every way" {
  endings = List.filled_by(200, seed => ending_of(generator.generate(u32(seed)).run()))
  expect endings.count(end => end is :finished(_)) > 100
  expect endings.count(end => end is :outside(..)) > 15
  expect endings.any(end => end is :divided_by_zero(_))
  expect endings.any(end => end is :ran_dry(_))
}

test "the generated routines take every version of a loop" {
  counts = List
    .filled_by(200, seed => u32(seed))
    .filter_map(seed => { generator.generate(seed).run().loops() })

  // Every routine ends with a batched loop, which reports its memory.
  expect counts.count(loops => loops.batched > 1) > 30
  expect counts.count(loops => loops.chained > 0) > 30
  expect counts.count(loops => loops.checked > 0) > 30
}

// Changes a few bytes of a generated routine, until it finds a version that loads.
fn damaged(case: Case, seed: u32) -> Routine {
  var rng = random.new(seed)
  original = case.bytecode()
  loop {
    var bytes = copy original
    for _ in 0..=rng.below(4) {
      bytes[rng.below(bytes.size)] = u8(rng.below(if rng.chance(0.7) { 20 } else { 256 }))
    }

    routine = pixelbox.load(bytes, 100_000) catch _ { continue }
    if routine.parameters().is_empty()
        and routine.source_count() == 1
        and routine.target_count() == 3 {
      return routine
    }
  }
}

// Returns the buffer with every byte inverted, apart from those in the named windows.
fn inverted_outside(case: Case, buffer: [u8], windows: [Str]) -> List<u8> {
  var inverted = buffer.map(byte => ~byte)
  for name in windows {
    Frame { start, width, height, stride } = case.frame(name)
    for row in 0..height {
      first = start + row * stride
      inverted[first..first + width].copy_from(buffer[first..first + width])
    }
  }

  inverted
}

test "a damaged routine can't change or see a byte outside its windows" (seed: u32, damage: u32) {
  case = each(
    generator.generate(seed),
    Case { ..nests.generate(seed, 600), fuel: 100_000 },
    tangles.generate(seed, 9),
  )
  routine = damaged(case, damage)
  targets: List<Str> = ["out", "other", "report"]
  expected = case.call().run(routine.without_fast_loops())

  // The same windows, in pictures whose other bytes are all different.
  var other = copy case
  other.buffers[cases.picture] = inverted_outside(case, case.buffers[cases.picture], ["photo"])
  other.buffers[cases.canvas] = inverted_outside(case, case.buffers[cases.canvas], targets)
  found = other.call().run(routine)
  expect comparable(found.ending) == comparable(expected.ending)

  // A stray write would leave the same byte in both, and a stray read would spread the difference.
  expect found.canvas == inverted_outside(case, expected.canvas, targets)
}
