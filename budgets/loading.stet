// Loads routines that are made to have the largest plans, and prints the worst memory and time. It
// fails if one takes over 64 MB at the default limit. Pass a max_instructions to measure another.
//
// At a higher limit, a mixture that isn't tried here takes more, and README.md's table is for that.
// It has the shape "stores (58 by 14) under an if and an else in rows", 292 times at a limit of
// 100,000 or 2,265 times at 1,000,000. The rest of the limit is filled with copies of
// `for x, m, n; load8 r0, out[r0, x]; end`.
import exec
import pixelbox
import unix { Process }
import ./shapes { Shape }

const default_limit = 10_000
const max_bytes = 64_000_000

// Prints the bytes and the microseconds that loading took. The bytes are the whole process's peak,
// apart from the bytecode and one copy of its data, so they're a little too many.
fn load(number: Size, limit: Size) {
  shape = copy shapes.all()[number]
  bytes = shape.bytecode(limit)
  start = Clock.monotonic()
  _routine = pixelbox.load(bytes, shape.data_size, limit)
  time = Clock.monotonic() - start
  :ok(_, _, peak) = Process.resource_usage() else panic("a process can read its own usage")
  Console.print("{peak - bytes.size - shape.data_size} {time.micros()}")
}

data Cost { name: Text, bytes: Int, time: Duration }

// A process's peak never falls, so each shape is loaded by a new copy of this program.
fn measure(limit: Size) -> List<Cost> {
  var costs = List<Cost>()
  for number, shape in shapes.all() {
    printed = exec.output("/proc/self/exe {limit} {number}")
    [bytes, micros] =
      printed.words().filter_map(word => word.to_int()) else panic("it prints two numbers")
    costs.push(Cost { name: shape.name, bytes, time: 1us * micros })
  }

  costs
}

fn report(limit: Size) -> u8 {
  costs = measure(limit)
  largest = costs.sorted_by(cost => cost.bytes)
  slowest = costs.sorted_by(cost => cost.time)
  for cost in largest.last_items(5) + slowest.last_items(5) {
    Console.print("{cost.bytes.ceil_div(1_000_000)} MB, {cost.time.ms()} ms: {cost.name}")
  }

  if limit != default_limit { return 0 }
  too_large = costs.count(cost => cost.bytes > max_bytes)
  Console.print("{too_large} of {costs.size} take too much memory")
  u8(Int(too_large > 0))
}

fn main() -> u8 {
  match Env.args().map(arg => Size.of(try arg.to_int())) {
    [] => report(default_limit)
    [some(limit)] => report(limit)
    [some(limit), some(number)] if number < shapes.all().size => {
      load(number, limit)
      0
    }
    else => {
      Log.line("usage: loading [MAX_INSTRUCTIONS [SHAPE]]")
      2
    }
  }
}
