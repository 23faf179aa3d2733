// Runs generated routines on the package and on the model, and compares all that a host can see.
import ../assembler
import ../pixelbox { Fault, Frame, Source }
import ./generator { Case }
import ./model { Ending, Model }

fn frame(case: Case, name: Str) -> Frame {
  area = case.areas.get(name) else panic("an unknown space")
  Frame { start: area.start, width: area.width, height: area.height, stride: area.stride }
}

fn bytecode(case: Case) -> List<u8> {
  assembler.assemble("{generator.declarations}\n{case.lines.join("\n")}").bytes
}

fn run(case: Case, edit canvas: [u8]) -> Ending {
  routine = pixelbox.load(bytecode(case), generator.memory_size)
  sources = [Source { bytes: case.buffers[generator.picture], frame: frame(case, "photo") }]
  targets = [frame(case, "out"), frame(case, "other"), frame(case, "report")]
  output = routine.run(sources, edit canvas, targets, case.fuel) catch Fault(fault) {
    return match fault.cause {
      :bad_load(access) | :bad_store(access) =>
        :outside(fault.instruction, access.column, access.row)
      :division_by_zero => :divided_by_zero(fault.instruction)
      :out_of_fuel => :ran_dry(fault.instruction)
    }
  }

  :finished(output.fuel_used)
}

test "a routine ends as the model says, with the same bytes written" (seed: u32) {
  case = generator.generate(seed)
  trace(case.lines.join("\n"))
  var plain = Model { buffers: case.buffers, areas: case.areas }
  var canvas = copy case.buffers[generator.canvas]
  expect run(case, edit canvas) == plain.run(case.lines, case.fuel)
  expect canvas == plain.buffers[generator.canvas]
}

test "the generated routines end in every way" {
  endings = List.filled_by(200, seed => {
    case = generator.generate(u32(seed))
    var canvas = copy case.buffers[generator.canvas]
    run(case, edit canvas)
  })

  expect endings.count(ending => ending is :finished(_)) > 100
  expect endings.count(ending => ending is :outside(..)) > 15
  expect endings.any(ending => ending is :divided_by_zero(_))
  expect endings.any(ending => ending is :ran_dry(_))
}
