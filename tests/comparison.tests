// Runs generated routines on the package and on the model, and compares all that a host can see.
import ../assembler
import ../pixelbox { Fault, Frame, Output, Routine, Source }
import ./generator { Case }
import ./model { Ending, Model }

fn frame(case: Case, name: Str) -> Frame {
  area = case.areas.get(name) else panic("an unknown space")
  Frame { start: area.start, width: area.width, height: area.height, stride: area.stride }
}

fn load(case: Case) -> Routine {
  assembly = assembler.assemble("{generator.declarations}\n{case.lines.join("\n")}")
  pixelbox.load(assembly.bytes, generator.memory_size)
}

fn run(routine: Routine, case: Case, edit canvas: [u8]) -> Output {
  sources = [Source { bytes: case.buffers[generator.picture], frame: frame(case, "photo") }]
  targets = [frame(case, "out"), frame(case, "other"), frame(case, "report")]
  routine.run(sources, edit canvas, targets, case.fuel)
}

fn ending(routine: Routine, case: Case, edit canvas: [u8]) -> Ending {
  output = run(routine, case, edit canvas) catch Fault(fault) {
    return match fault.cause {
      :bad_load(access) | :bad_store(access) =>
        :outside(fault.instruction, access.column, access.row)
      :division_by_zero => :divided_by_zero(fault.instruction)
      :out_of_fuel => :ran_dry(fault.instruction)
    }
  }

  :finished(output.fuel_used)
}

test "a routine ends as the model says, with the same bytes written" (seed: u32) {
  case = generator.generate(seed)
  trace(case.lines.join("\n"))
  var plain = Model { buffers: case.buffers, areas: case.areas }
  expected = plain.run(case.lines, case.fuel)
  for routine in [load(case), load(case).without_fast_loops()] {
    var canvas = copy case.buffers[generator.canvas]
    expect ending(routine, case, edit canvas) == expected
    expect canvas == plain.buffers[generator.canvas]
  }
}

test "the generated routines end in every way" {
  endings = List.filled_by(200, seed => {
    case = generator.generate(u32(seed))
    var canvas = copy case.buffers[generator.canvas]
    ending(load(case), case, edit canvas)
  })

  expect endings.count(end => end is :finished(_)) > 100
  expect endings.count(end => end is :outside(..)) > 15
  expect endings.any(end => end is :divided_by_zero(_))
  expect endings.any(end => end is :ran_dry(_))
}

test "the generated routines take every version of a loop" {
  counts = List.filled_by(200, seed => seed).filter_map(seed => {
    case = generator.generate(u32(seed))
    var canvas = copy case.buffers[generator.canvas]
    output = run(load(case), case, edit canvas) catch _ { return none }
    output.loops
  })

  // Every routine ends with a batched loop, which reports its memory.
  expect counts.count(loops => loops.batched > 1) > 30
  expect counts.count(loops => loops.chained > 0) > 30
  expect counts.count(loops => loops.checked > 0) > 30
}
