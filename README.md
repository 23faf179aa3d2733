# pixelbox
A sandbox for thumbnail plug-ins, as a Stet package. A routine arrives as typed bytecode, and runs against its own memory and the windows of your pictures that you lend it. You get its output, or a fault that says which instruction failed and why.

Add the package with `stet add PATH photos/pixelbox`. It needs no permissions.

```stet
import photos/pixelbox { Frame, Source }
import photos/pixelbox/assembler

const invert = """
  source photo
  target out
  int w x level
  width w, photo
  for x, 0, w
    load8 level, photo[x, 0]
    sub level, 255, level
    store8 level, out[x, 0]
  end
  """

fn main() {
  routine = pixelbox.load(assembler.assemble(invert).bytes, max_memory: 65_536)
  pixels: List<u8> = [10, 20, 30]
  photo = Source { bytes: pixels, frame: Frame(3, 1) }

  // The routine is lent three bytes of the five.
  var canvas = List.filled(5, u8(0))
  tile = Frame(5, 1).crop(1, 0, 3, 1) else panic("the tile is on the canvas")
  _ = routine.run([photo], edit canvas, [tile], fuel: 1000) catch error {
    Log.line("the plug-in failed: {error}")
    return
  }

  Console.print("{canvas.map(byte => Int(byte))}")  // [0, 245, 235, 225, 0]
}
```

| Call | What it does |
|-|-|
| `load(bytes, max_memory)` | Checks bytecode and returns a Routine, which threads can share. It fails with `Rejected` |
| `routine.run(sources, edit canvas, targets, fuel, arguments)` | Runs at most `fuel` instructions, and returns an `Output`. It fails with a `Fault`, which leaves the bytes written so far, or with a `Mismatch` if the call doesn't suit the routine and nothing ran |
| `Frame(width, height)`, `frame.crop(…)` | Describe a window. Widths and columns count bytes |
| `routine.parameters()`, `source_count()`, `target_count()` | Say what a routine needs |
| `routine.without_fast_loops()` | The same routine with every access checked, for comparison |
| `assembler.assemble(text)` | Returns bytecode, and the line of each instruction |

FORMAT.md describes the instructions, the bytecode and the assembly language. routines/ has ten samples, and demo/main.stet is a host whose faulty plug-in is stopped at the edge of its tile.

## Fast loops
A `for` is *simple* if it writes neither its counter nor its limit, makes at most 1,024 values in a pass, and has no `while` or `return`. It may have `if`s, and *short* loops, whose count is a constant of at most 16, such as `-1, 2`, or from `x` to `x + 4`. Those are unrolled.

On entering a simple loop with at least 8 passes, the machine works out the span of columns and rows that each access can touch. That covers an index that comes from a pixel too, such as a byte that's looked up in a table of 256, and one that's scaled by a float. The loop is *cleared* if every span is inside its window, no divisor can be zero and the fuel will last, whichever way each `if` goes. Any other loop runs with every access checked.

A *loop of rows* has a simple loop inside, with the same count each time, and stores nothing outside that. If its rows don't depend on each other, one check clears them all, or all those before the first that could fault.

A cleared loop can't fault, so it runs 256 passes at a time with vector instructions, and a large picture's rows are shared among the cores. If each pass needs the one before, as in a dither, the rows run side by side. Where the rows depend on each other too, the dependent steps run a pass at a time, which is little faster than checked code.

`Output.loops` counts the loops that were `checked`, `chained` (cleared, with passes that may depend on each other) and `batched` (cleared, with none). A loop of rows counts as checked, and its inner loop once for each row. A short loop that was unrolled isn't counted.

These times are for a photo of 12 megapixels, on four cores of a Xeon with AVX-512. To measure them, build bench/main.stet with `stet build bench/main.stet -o tmp/bench`, and run that.

| Sample | Version | Time | Gain over checked code |
|-|-|-|-|
| gray, halve, lighten, shrink | batched | 2 to 4 ms | about 150 times |
| resize, scale, watermark | batched | 1 to 5 ms | 50 to 80 times |
| blur | batched | 20 to 30 ms | about 280 times |
| dither, histogram | chained | 8 to 13 ms | 100 to 150 times |

bench/uploads.stet is a host that runs all ten on two such photos and 500 avatars. Its runs take about 110 ms in all, or 240 ms with `STET_CORES=1`. A sample's run needs under 50 KB of scratch space on each thread.

## What's proved, and what isn't
**Proved**
- A checked load or store is allowed exactly when all of its bytes are in one row of its window, whatever its registers and offset hold.
- A checked load returns the bytes at its address, which belong to its window. A checked store changes no byte of the canvas outside its target, and a refused one changes nothing.
- A crop has no byte that its frame doesn't, and a frame that's accepted for a buffer has none outside it.
- Three rules that clearing a loop rests on are sound, even when arithmetic overflows. An operation's result is in the span that's worked out for it, a stepping value's line gives its exact value on each pass of one loop, and a span is accepted exactly when every address in it would pass the check.
- No index or sum in the decoder or the assembler can fail. They still assume three facts about their own state, and would panic if one were false.

**Only tested**
- That those parts are put together correctly, and so that a fast loop stays inside its windows and matches a checked one in its output, its fault and the bytes written. Both are compared with a plain model in tests/, on generated routines.
- All that's done to make a loop fast: unrolling, `if`s, simplifying its arithmetic, joining its accesses, spans over many rows, measured spans, and sharing rows among threads. Large generated routines are compared with checked code too.
- That a damaged routine can't crash the host, or see or change a byte outside its windows.
- Finding the window that an address names, the order of a number's bytes, and that valid crops and frames are accepted.
- The type checks, what each instruction computes, the fuel, and that each run's memory starts fresh.

**Checked at run time.** The compiler keeps its own test of a buffer's ends in fast loops: once for each row or vector where the pixels have a usual layout, and otherwise for each access. So a bug in clearing could cause a panic or reach the wrong part of a lent buffer, but couldn't go beyond that buffer.
