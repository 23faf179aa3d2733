// A host budgets by the memory that it allows a routine. This measures what else a run holds, and
// fails if that's more than README.md says.
import cores
import exec
import pixelbox { Frame, Source }
import unix { Process }
import ../tests/shorthand { series }

const max_bytes_per_core = 8_000_000

data Case { name: Text, memory: Size, code: Text, target: Frame }

// Each of 256 rows reads some of the memory.
fn reading(memory: Size) -> Case {
  Case {
    name: "rows that read {memory >> 20} MB",
    memory,
    code: "for y, 0, 256; for x, 0, {memory / 64}; load8 v, out[0, y]; load8 u, memory[x];"
      + "lt c, u, v; if c; end; end; end",
    target: Frame(1, 256),
  }
}

// Each kind of loop, with a memory that's far larger than the bound.
fn kinds_of_loop() -> List<Case> {
  lookup = "load8 v, out[x, y]; load8 v, memory[v]"
  bodies: List<(Text, Text)> = [
    ("rows that ignore it", "move v, x"),
    ("a batch", lookup),
    ("a byte table", "load8 v, photo[x, 0]; load8 v, memory[v]"),
    ("a sweep", "{lookup}; bit_xor u, u, v; move v, u"),
    ("a chain", "{lookup}; add w, w, v; shr w, w, 1; move v, w"),
    ("a count", "load8 v, out[x, y]; load8 u, memory[v]; add u, u, 1; store8 u, memory[v]"),
    ("rows that write it", "move v, y; store8 v, memory[x]"),
  ]

  bodies.map(((name, body)) => Case {
    name: "24 MB and {name}",
    memory: 24 << 20,
    code: "for y, 0, 66; move u, 0; for x, 0, 400000; {body}; store8 v, out[x, y]; end; end",
    target: Frame(400_000, 66),
  })
}

// Each pass makes nearly 1,024 values, each from an operand that needs its own scratch space.
fn crowded(base: Str, first: Str) -> Case {
  choices = series(53, k => {
    "add i, {base}, {100 * k}; add w, i, 16; for i, i, w; select u, c, i, u; end"
  })

  Case {
    name: "many operands from {base}, after {first}",
    memory: 0,
    code: "for y, 0, 512; move u, 0; for x, 0, 256; load8 v, out[x, y]; lt c, v, 9; move u, {first};"
      + "{choices}; store8 u, out[x, y]; end; end",
    target: Frame(256, 512),
  }
}

fn cases() -> List<Case> {
  var found = kinds_of_loop()
  found.extend([reading(16 << 20), reading(64 << 20)])
  found.extend([crowded("0", "v"), crowded("0", "u"), crowded("y", "u")])
  found
}

fn peak() -> Int {
  :ok(_, _, bytes) = Process.resource_usage() else panic("a process can read its own usage")
  bytes
}

// How far a run and a profile raise the process's peak, beyond one copy of the memory. The routine
// fills that first, since a page only counts once it's written.
fn Case.extra_bytes(self) -> Int {
  text = "source photo; target out; memory {@memory}; int x y v u w i; bool c;"
    + "for x, 0, {@memory}; store8 1, memory[x]; end; {@code}"
  routine = shorthand.load(text, @memory)
  var canvas = List.filled(@target.width * @target.height, u8(1))
  pixels = List.filled(@target.width, u8(1))
  photo = Source { bytes: pixels, frame: Frame(@target.width, 1) }
  before = peak()
  _ = routine.run([photo], edit canvas, [@target], 1 << 40)
  _ = routine.profile([photo], edit canvas, [@target], 1 << 40)
  peak() - before - @memory
}

// Returns how many cases take too much on this many cores. A process's peak never falls, so each
// case is run by a new copy of this program.
fn count_too_large(core_count: Setting) -> Size {
  options = exec.Start { settings: [exec.EnvVar { name: "STET_CORES", value: core_count }] }
  var too_large = 0
  for number, case in cases() {
    printed = exec.output("/proc/self/exe {number}", options)
    [bytes, count] =
      printed.words().filter_map(word => word.to_int()) else panic("it prints two numbers")
    Console.print("{bytes / count / 1000} KB for each of {count} cores: {case.name}")
    if bytes / count > max_bytes_per_core { too_large += 1 }
  }

  too_large
}

fn report() -> u8 {
  too_large = count_too_large("1") + count_too_large("4")
  Console.print("{too_large} take too much memory")
  u8(Int(too_large > 0))
}

fn main() -> u8 {
  match Env.args().map(arg => Size.of(try arg.to_int())) {
    [] => report()
    [some(number)] if number < cases().size => {
      case = copy cases()[number]
      Console.print("{case.extra_bytes()} {cores.count()}")
      0
    }
    else => {
      Log.line("usage: memory [CASE]")
      2
    }
  }
}
