// A host budgets by the memory that it allows a routine. This measures what else a run holds, and
// fails if that's more than README.md says.
import cores
import pixelbox { Frame }
import unix { Process }
import pixelbox/assembler

const max_bytes_per_core = 8_000_000

data Case { name: Text, memory: Size, code: Text, target: Frame }

// Each of 256 rows reads some of the memory.
fn reading(memory: Size) -> Case {
  Case {
    name: "rows that read {memory >> 20} MB",
    memory,
    code: "for y, 0, 256; for x, 0, {memory / 64}; load8 v, out[0, y]; load8 u, memory[x];"
      + "lt c, u, v; if c; end; end; end",
    target: Frame(1, 256),
  }
}

fn cases() -> List<Case> { [reading(16 << 20)] }

fn peak() -> Int {
  :ok(_, _, bytes) = Process.resource_usage() else panic("a process can read its own usage")
  bytes
}

// How far a run raises the process's peak, beyond one copy of the memory. The routine fills that
// first, since a page only counts once it's written.
fn Case.extra_bytes(self) -> Int {
  text = "target out; memory {@memory}; int x y v u i j; bool c;"
    + "for x, 0, {@memory}; store8 1, memory[x]; end; {@code}"
  routine = pixelbox.load(assembler.assemble(text.replace(";", "\n")).bytes, @memory)
  var canvas = List.filled(@target.width * @target.height, u8(1))
  before = peak()
  _ = routine.run([], edit canvas, [@target], 1 << 40)
  peak() - before - @memory
}

// A process's peak never falls, so it measures just one case. Given none, it says how many there
// are.
fn main() -> u8 {
  match Env.args().map(arg => Size.of(try arg.to_int())) {
    [] => {
      Console.print("{cases().size}")
      0
    }
    [some(number)] if 1 <= number <= cases().size => {
      case = copy cases()[number - 1]
      bytes = case.extra_bytes() / cores.count()
      Console.print("{bytes / 1000} KB for each of {cores.count()} cores: {case.name}")
      u8(Int(bytes > max_bytes_per_core))
    }
    else => {
      Log.line("usage: memory [CASE]")
      2
    }
  }
}
