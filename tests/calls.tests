// Calls a routine as a host would. A test can make the same call in two ways, and expect no
// difference: with fast loops and without them, or by `profile` and by `run`.
import ../pixelbox {
  Ending, Fault, Frame, LoopCounts, Output, Profile, Report, Routine, Source, Type, Value,
}
import ./shorthand

// What a host passes to `run`. Each run gets its own copy of the canvas.
pub data Call {
  sources: List<Source> = [],
  canvas: List<u8> = [],
  targets: List<Frame> = [],
  fuel: Size = 1_000_000,
  arguments: List<Value> = [],
}

pub data Outcome { ending: Ending, canvas: List<u8> }

pub fn Outcome.output(self) -> Output fails Fault {
  match @ending {
    :output(output) => output
    :fault(fault) => fail fault
  }
}

// Returns none if the routine faulted.
pub fn Outcome.loops(self) -> LoopCounts? {
  if @ending is :output(output) { output.loops } else { none }
}

pub fn Call.run(self, routine: Routine) -> Outcome {
  var canvas = copy @canvas
  output = routine.run(@sources, edit canvas, @targets, @fuel, @arguments) catch Fault(fault) {
    return Outcome { ending: :fault(fault), canvas }
  }

  Outcome { ending: :output(output), canvas }
}

// Runs a routine that has no windows.
pub fn evaluate(text: Str, arguments: [Value] = [], fuel: Size = 1000) -> Output {
  var canvas = List<u8>()
  shorthand.load(text).run([], edit canvas, [], fuel, arguments)
}

// Runs a routine, and expects checked code to give the same answer.
pub fn Call.compare_with_checked(self, routine: Routine) -> Outcome {
  fast = @run(routine)
  fast.expect_same_answer(@run(routine.without_fast_loops()))
  fast
}

// Profiles a routine, and expects `run` to give the same answer and loop counts.
pub fn Call.profile(self, routine: Routine) -> (Profile, Outcome) {
  var canvas = copy @canvas
  found = routine.profile(@sources, edit canvas, @targets, @fuel, @arguments)
  (profiled, plain) = (Outcome { ending: found.ending, canvas }, @run(routine))
  profiled.expect_same_answer(plain)
  expect profiled.loops() == plain.loops()
  expect plain.ending is not :output(output) or found.report.fuel_used == output.fuel_used
  (found, plain)
}

pub fn Call.report(self, routine: Routine) -> Report { @profile(routine).0.report }

// An answer is all that a host can see, apart from the loop counts.
fn Outcome.expect_same_answer(self, other: Outcome) {
  expect comparable(@ending) == comparable(other.ending)
  expect @canvas == other.canvas
}

// NaN isn't equal to itself, so values are compared by their types and bits.
pub fn exactly(value: Value) -> (Type, i32) { (value.kind(), value.bits()) }

pub data ComparableEnding {
  fault: Fault? = none,
  value: (Type, i32)? = none,
  parameters: List<(Type, i32)> = [],
  fuel_used: Size? = none,
}

pub fn comparable(ending: Ending) -> ComparableEnding {
  match ending {
    :fault(fault) => ComparableEnding { fault }
    :output(Output { value, parameters, fuel_used, loops: _ }) => {
      ComparableEnding { value: value.map(exactly), parameters: parameters.map(exactly), fuel_used }
    }
  }
}
