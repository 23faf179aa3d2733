// A sandbox for pixel routines. Load a routine's bytecode once, and then run it on windows of your
// pictures. It can reach only those windows and its own memory.

pub module

import ./src/bytecode { Header, Program }
import ./src/decoder
import ./src/fast_loops { Plans }
import ./src/machine { Nobody, Watcher }
import ./src/operation
import ./src/plan { LoopPlans }
import ./src/profiler { Profiler }
import ./src/report
import ./src/spaces { Spaces }
import ./src/window

pub type Frame = window.Frame
pub type Source = window.Source
pub type Extent = window.Extent
pub type Type = operation.Type
pub type Value = operation.Value
pub type Space = bytecode.Space
pub type Rejected = decoder.Rejected
pub type Problem = decoder.Problem
pub type Output = machine.Output
pub type LoopCounts = fast_loops.LoopCounts
pub type Fault = machine.Fault
pub type Cause = machine.Cause
pub type Access = machine.Access
pub type Report = report.Report
pub type LoopReport = report.LoopReport
pub type Finding = report.Finding
pub type Reason = report.Reason
pub type Flaw = report.Flaw
pub type FlawKind = report.FlawKind
pub type Footprint = report.Footprint
pub type Interval = report.Interval

// Bytecode that has passed its checks. It keeps nothing between runs, so threads can share it.
pub type Routine { program: Program, plans: Plans }
  claim @plans.by_loop.size == @program.loops.size

// `max_memory` is the most private memory, in bytes, that the routine may ask for.
// `max_instructions` limits its length, and so the time and the memory that loading it can take.
pub fn load(
  bytes: [u8],
  max_memory: Size,
  max_instructions: Size = decoder.default_max_instructions,
) -> Routine fails Rejected {
  // No routine that's over the limit is loaded, and no other is refused for its length.
  claim if succeeds { result.program.code.size <= max_instructions }
  claim if fails Rejected { problem: :too_many_instructions(count), .. } {
    decoder.declared_count(bytes) == count and count > max_instructions
  }

  program = decoder.decode(bytes, max_memory, max_instructions)
  Routine { plans: Plans(program), program }
}

// The same routine, with every access checked. It's slower, and only useful for comparison.
pub fn Routine.without_fast_loops(self) -> Routine {
  Routine {
    program: @program,
    plans: Plans { by_loop: @program.loops.map(_ => LoopPlans {}), obstacles: @plans.obstacles },
  }
}

pub fn Routine.parameters(self) -> [Type] { @program.header.parameters }

pub fn Routine.source_count(self) -> Size { @program.header.sources }

pub fn Routine.target_count(self) -> Size { @program.header.targets }

// The host's call doesn't suit the routine, so nothing was run. `Routine.parameters`,
// `source_count` and `target_count` say what it needs.
pub type Mismatch = arguments | window_count | outside_buffer(Space)

Mismatch is Shown {
  fn text(self) -> Text {
    match self {
      :arguments => "the arguments don't match the routine's parameters"
      :window_count => "the routine needs a different number of sources or targets"
      :outside_buffer(space) => "the frame of {space} doesn't fit in its buffer"
    }
  }
}

// Runs the routine for at most `fuel` instructions. It may read `sources`, and read and write the
// parts of `canvas` that `targets` frame. After a Fault, the canvas has what was written till then.
pub fn Routine.run(
  self,
  sources: [Source],
  edit canvas: [u8],
  targets: [Frame],
  fuel: Size,
  arguments: [Value] = [],
) -> Output fails Mismatch | Fault {
  // Whatever the routine does, and however it ends, no byte outside the targets changes.
  claim window.spares(targets, old canvas, canvas)

  // There's a value of the right type for each parameter, so another run won't refuse them.
  claim if succeeds { @program.header.accepts(result.parameters) }
  claim if fails Mismatch.arguments { not @program.header.accepts(arguments) }

  var nobody = Nobody {}
  @run_watched(sources, edit canvas, targets, fuel, arguments, edit nobody)
}

pub data Profile { ending: Ending, report: Report }

pub type Ending = output(Output) | fault(Fault)

// Does the same as `run`, and reports where the fuel went and why any loop wasn't cleared. A Fault
// is returned, so that it has a report too.
pub fn Routine.profile(
  self,
  sources: [Source],
  edit canvas: [u8],
  targets: [Frame],
  fuel: Size,
  arguments: [Value] = [],
) -> Profile fails Mismatch {
  claim window.spares(targets, old canvas, canvas)
  claim if succeeds and result.ending is :output(given) {
    @program.header.accepts(given.parameters)
  }

  var watcher = Profiler(@program, @plans)
  output = @run_watched(
    sources,
    edit canvas,
    targets,
    fuel,
    arguments,
    edit watcher,
  ) catch Fault(fault) {
    return Profile { ending: :fault(fault), report: watcher.report() }
  }

  Profile { ending: :output(output), report: watcher.report() }
}

fn Routine.run_watched(
  self,
  sources: [Source],
  edit canvas: [u8],
  targets: [Frame],
  fuel: Size,
  arguments: [Value],
  edit watcher: any Watcher,
) -> Output fails Mismatch | Fault {
  claim window.spares(targets, old canvas, canvas)
  claim if succeeds { @program.header.accepts(result.parameters) }
  claim if fails Mismatch.arguments { not @program.header.accepts(arguments) }

  header = @program.header
  check_windows(header, sources, canvas.size, targets)
  var registers = initial_registers(header, arguments)
  var spaces = Spaces(header, sources, targets)
  machine.execute(@program, @plans, edit registers, edit spaces, edit canvas, fuel, edit watcher)
}

fn check_windows(header: Header, sources: [Source], canvas_size: Size, targets: [Frame])
    fails Mismatch {
  claim never panics

  if sources.size != header.sources or targets.size != header.targets { fail :window_count }
  if sources.find_where(source => not source.frame.fits(source.bytes.size)) is some(number) {
    fail :outside_buffer(:source(u8(number)))
  }

  if targets.find_where(frame => not frame.fits(canvas_size)) is some(number) {
    fail :outside_buffer(:target(u8(number)))
  }
}

fn initial_registers(header: Header, arguments: [Value]) -> bytecode.Registers fails Mismatch {
  claim never panics
  claim succeeds == header.accepts(arguments)

  if arguments.size != header.parameters.size { fail :arguments }
  var registers = header.registers
  for register, argument in arguments {
    if argument.kind() != header.parameters[register] { fail :arguments }
    registers[register] = argument.bits()
  }

  registers
}
