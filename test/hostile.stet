// Loads, runs and profiles routines of a megabyte or so, which are made to be costly to plan or to
// explain. Each takes a second or so, and would take minutes if some part of that grew with the
// square of its size.
import pixelbox { Fault }
import ../tests/shorthand { series }

const time_limit = 20s

fn hostile_routines() -> List<(Text, Text)> {
  handed_over = series(4 * 240, k => "mul r{k % 240}, r{(k + 1) % 240}, r{k % 240}")
  accesses = series(500, k => "load8 r0, memory[i + {k}]; store8 r0, memory[i + {2 * k}]")
  padding = "move r0, i;".repeat(200)
  [
    ("deep loops", "for i, 0, n;".repeat(200_000) + "end;".repeat(200_000)),
    ("deep ifs", "for i, 0, n;" + "if p;".repeat(300_000) + "end;".repeat(300_001)),
    ("many loops", "for i, 0, n; add r0, r0, i; end;".repeat(50_000)),
    ("many ifs", "for i, 0, n;" + "if p; move r0, r1; end;".repeat(200_000) + "end;"),
    ("one long body", "for i, 0, n;" + "move r0, r1;".repeat(400_000) + "end;"),
    ("many handovers", "for i, 0, n; {handed_over}; end;".repeat(200)),
    ("many accesses", "for j, 0, n; for i, 0, n; {accesses}; end; end;".repeat(100)),
    ("much unrolling", "for i, 0, n; for j, 0, 16; for r1, 0, 16; end; end; end;".repeat(50_000)),
    ("deep counters", series(100_000, k => "for r{k % 240}, 0, 1") + "; end".repeat(100_000)),
    ("many ties", "for i, 0, n; {accesses}; end;".repeat(100)),
    (
      "many strays",
      "for i, 0, n; if p; {accesses}; load8 r0, memory[-1]; end; {padding} end;".repeat(60),
    ),
  ]
}

fn main() -> u8 {
  declarations = "memory 2048; int i j n; {series(240, k => "int r{k}")}; bool p; move n, 9;"
  for (name, code) in hostile_routines() {
    bytes = shorthand.bytecode(declarations + code)
    start = Clock.monotonic()
    routine = pixelbox.load(bytes, 2048, max_instructions: 1_000_000)
    var canvas = List<u8>()
    _ = routine.run([], edit canvas, [], 10_000_000) catch Fault { cause: :out_of_fuel, .. } {}
    report = "{routine.profile([], edit canvas, [], 10_000_000).report}"
    time = Clock.monotonic() - start
    Console.print("{name}: {bytes.size} bytes, a report of {report.size}, in {time.ms()} ms")
    if time > time_limit { return 1 }
  }

  0
}
