// A generated routine, and all that it's run on. Every generator makes one of these, with the same
// registers and spaces.
import random { Rng }
import ../assembler
import ../pixelbox { Frame, Report, Routine, Source, Value }
import ./calls { Call, Outcome }
import ./model { Area }
import ./writer { Chooser }

pub const memory_size = 300

// The model's buffers.
const memory = 0
pub const picture = 1
pub const canvas = 2

pub const ints: List<Text> = ["a", "b", "c", "d"]
pub const floats: List<Text> = ["f", "g"]
pub const bools: List<Text> = ["p", "q"]
pub const others: List<Text> = ["i", "j", "n", "x", "y", "u", "v"]
const registers = ints + others + floats + bools

// `arguments` has the registers that are parameters, in order, with the bits that each is given.
pub data Case {
  lines: List<Text>,
  buffers: List<List<u8>>,
  areas: Map<Text, Area>,
  fuel: Size,
  arguments: Map<Text, Int> = Map(),
}

fn type_of(register: Text) -> Text {
  if floats.has(register) { "float" } else if bools.has(register) { "bool" } else { "int" }
}

// `out` and `other` may overlap. A routine ends by writing its registers and memory to `report`.
pub fn Case.declarations(self) -> List<Text> {
  var lines: List<Text> = ["source photo", "target out other report", "memory {memory_size}"]
  for name, _ in @arguments { lines.push("param {type_of(name)} {name}") }
  for name in registers {
    if not @arguments.has(name) { lines.push("{type_of(name)} {name}") }
  }

  lines
}

// Makes some of the registers parameters. Half of these routines return before their last loop,
// since that usually overwrites what the others left.
pub fn Case.with_parameters(self, seed: u32) -> Case {
  var rng = random.new(seed), case = copy self
  for _ in 0..rng.pick([2, 4, 8, 40]) {
    name = rng.word(registers)
    case.arguments[name] = match type_of(name) {
      "float" => Int(i32.wrap(F32(rng.number()).bits()))
      "bool" => rng.below(2)
      else => if rng.one_in(4) { rng.number() } else { rng.below(20) }
    }
  }

  if rng.one_in(2) and @lines.find_last_where(line => line.starts_with("for")) is some(last) {
    case.lines.insert(last, "return 0")
  }

  case
}

pub fn Case.text(self) -> Text { (@declarations() + @lines).join("\n") }

pub fn Case.bytecode(self) -> List<u8> { assembler.assemble(@text()).bytes }

pub fn Case.routine(self) -> Routine { pixelbox.load(@bytecode(), memory_size) }

pub fn Case.frame(self, name: Str) -> Frame {
  area = @areas.get(name) else panic("an unknown space")
  Frame { start: area.start, width: area.width, height: area.height, stride: area.stride }
}

// The values of the case's parameters, if they have these bits.
pub fn Case.values(self, bits: [Int]) -> List<Value> {
  names = @arguments.keys()
  List.filled_by(bits.size, at => match type_of(names[at]) {
    "float" => Value.float(F32.from_bits(u32.wrap(bits[at])))
    "bool" => Value.bool(bits[at] == 1)
    else => Value.int(i32(bits[at]))
  })
}

pub fn Case.call(self) -> Call {
  Call {
    sources: [Source { bytes: @buffers[picture], frame: @frame("photo") }],
    canvas: @buffers[canvas],
    targets: [@frame("out"), @frame("other"), @frame("report")],
    fuel: @fuel,
    arguments: @values(@arguments.values()),
  }
}

pub fn Case.run(self) -> Outcome { @call().run(@routine()) }

pub fn Case.report(self) -> Report { @call().report(@routine()) }

// Where a case's windows are. `photo` is in the picture, and the rest are in the canvas. `other` is
// the same as `out`, but `other_shift` bytes further on.
pub data Layout {
  photo: Rectangle,
  out: Rectangle,
  other_shift: Int,
  report: Rectangle,
  picture_size: Size,
  canvas_size: Size,
}

pub data Rectangle { start: Int, width: Int, height: Int, stride: Int }

pub fn one_row(start: Int, width: Int) -> Rectangle {
  Rectangle { start, width, height: 1, stride: width }
}

fn Rectangle.area_in(self, buffer: Size) -> Area {
  Area { buffer, start: @start, width: @width, height: @height, stride: @stride }
}

// Returns a case that has random pixels, and no lines or fuel yet.
pub fn Layout.fill(self, edit rng: Rng) -> Case {
  areas = Map<Text, Area>.of_pairs([
    ("memory", Area { buffer: memory, start: 0, width: memory_size, height: 1, stride: 0 }),
    ("photo", @photo.area_in(picture)),
    ("out", @out.area_in(canvas)),
    ("other", Area { ..@out.area_in(canvas), start: @out.start + @other_shift }),
    ("report", @report.area_in(canvas)),
  ])

  pixels = rng.bytes(@picture_size)
  buffers = [List.filled(memory_size, u8(0)), pixels, rng.bytes(@canvas_size)]
  Case { lines: [], buffers, areas, fuel: 0 }
}
