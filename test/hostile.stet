// Loads, runs and profiles routines of a megabyte or so, which are made to be costly to plan or to
// explain. Each takes a second or so, and would take minutes if some part of that grew with the
// square of its size.
import pixelbox { Fault }
import pixelbox/assembler

const time_limit = 20s

fn lines(count: Size, line: fn(Size) -> Text) -> Text { List.filled_by(count, line).join("") }

fn hostile_routines() -> List<(Text, Text)> {
  handed_over = lines(240, k => "mul r{k}, r{(k + 1) % 240}, r{k}\n").repeat(4)
  accesses = lines(500, k => "load8 r0, memory[i + {k}]\nstore8 r0, memory[i + {2 * k}]\n")
  padding = "move r0, i\n".repeat(200)
  [
    ("deep loops", "for i, 0, n\n".repeat(200_000) + "end\n".repeat(200_000)),
    ("deep ifs", "for i, 0, n\n" + "if p\n".repeat(300_000) + "end\n".repeat(300_001)),
    ("many loops", "for i, 0, n\nadd r0, r0, i\nend\n".repeat(50_000)),
    ("many ifs", "for i, 0, n\n" + "if p\nmove r0, r1\nend\n".repeat(200_000) + "end\n"),
    ("one long body", "for i, 0, n\n" + "move r0, r1\n".repeat(400_000) + "end\n"),
    ("many handovers", "for i, 0, n\n{handed_over}end\n".repeat(200)),
    ("many accesses", "for j, 0, n\nfor i, 0, n\n{accesses}end\nend\n".repeat(100)),
    ("much unrolling", "for i, 0, n\nfor j, 0, 16\nfor r1, 0, 16\nend\nend\nend\n".repeat(50_000)),
    ("deep counters", lines(100_000, k => "for r{k % 240}, 0, 1\n") + "end\n".repeat(100_000)),
    ("many ties", "for i, 0, n\n{accesses}end\n".repeat(100)),
    (
      "many strays",
      "for i, 0, n\nif p\n{accesses}load8 r0, memory[-1]\nend\n{padding}end\n".repeat(60),
    ),
  ]
}

fn main() -> u8 {
  declarations = "memory 2048\nint i j n {lines(240, k => "r{k} ")}\nbool p\nmove n, 9\n"
  for (name, code) in hostile_routines() {
    bytes = assembler.assemble(declarations + code).bytes
    start = Clock.monotonic()
    routine = pixelbox.load(bytes, 2048, max_instructions: 1_000_000)
    var canvas = List<u8>()
    _ = routine.run([], edit canvas, [], 10_000_000) catch Fault { cause: :out_of_fuel, .. } {}
    report = "{routine.profile([], edit canvas, [], 10_000_000).report}"
    time = Clock.monotonic() - start
    Console.print("{name}: {bytes.size} bytes, a report of {report.size}, in {time.ms()} ms")
    if time > time_limit { return 1 }
  }

  0
}
