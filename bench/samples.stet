// The sample routines, and how the benchmarks call them.
import pixelbox { Frame, Output, Routine, Source, Value }
import pixelbox/assembler

const texts = embed "../routines/"

const scale: F32 = 1.6

pub data Sample { name: Text, routine: Routine, arguments: List<Value> }

pub fn load_all() -> List<Sample> {
  texts.map(((file, text)) => {
    routine = pixelbox.load(assembler.assemble(text.utf8_lossy()).bytes, max_memory: 256)
    arguments = routine.parameters().map(_ => Value.float(scale))
    Sample { name: file.trim_suffix(".pxa"), routine, arguments }
  })
}

// The frame of what the sample makes from an RGBA picture.
pub fn Sample.target_for(self, picture: Frame) -> Frame {
  (width, height) = (picture.width / 4, picture.height)
  match @name {
    "halve" | "resize" => Frame(width / 2 * 4, height / 2)
    "shrink" => Frame(width / 4 * 4, height / 4)
    "scale" => Frame(width * 5 / 8 * 4, height * 5 / 8)
    "gray" => Frame(width, height)
    "histogram" => Frame(1024, 1)
    else => Frame(picture.width, height)
  }
}

pub fn Sample.run(
  self,
  picture: Source,
  edit canvas: [u8],
  target: Frame,
  fuel: Size = 1 << 40,
) -> Output {
  @routine.run([picture], edit canvas, [target], fuel, @arguments)
}
