# pixelbox
pixelbox lets a photo service run small pixel routines that other teams wrote, such as one that makes a thumbnail, without trusting them. It's a Stet package, and your program is its *host*. A routine arrives as bytecode, and can reach only its own memory and the parts of your pictures that you lend it. You get its output, or a *fault* that says which instruction failed and why.

It's proved that a routine changes no byte of your pictures beyond the parts that you let it write. That it reads only what you lend it is proved in part, and that it makes the right picture is only tested. [The full list](#whats-proved-and-whats-only-tested) comes near the end.

A host gives each run these things:
- A *window* is a rectangle of bytes in a picture, so you can lend a tile without the bytes between its rows. A `Frame` says where a window is.
- A *source* is a window that the routine may only read. Each source can come from a different buffer.
- The *canvas* is the one buffer that a run writes to, and a *target* is a window of it that the routine may read and write.
- *Fuel* limits how long the routine runs. Each instruction uses one unit, and the routine faults if there's none left.

## Making a thumbnail
In the folder that holds your copy of pixelbox, create a program and add the package to it. The package needs no permissions.

```sh
stet new thumbnail tool empty
cd thumbnail
stet add ../pixelbox photos/pixelbox
```

Put this in src/main.stet. It assembles a routine, loads it, and has it shrink a picture of 96 by 32 pixels to 24 by 8.

```stet
import photos/pixelbox { Frame, Source }
import photos/pixelbox/assembler

// The routine averages each box of 4 by 4 pixels in a gray photo.
const shrink = """
  source photo
  target out
  int w h x y dx dy column row level total
  width w, out
  height h, out
  for y, 0, h
    for x, 0, w
      move total, 0
      for dy, 0, 4
        mul row, y, 4
        add row, row, dy
        for dx, 0, 4
          mul column, x, 4
          add column, column, dx
          load8 level, photo[column, row]
          add total, total, level
        end
      end
      div total, total, 16
      store8 total, out[x, y]
    end
  end
  """

// Draws a white oval on black, 96 pixels by 32, with one byte for each pixel.
fn oval() -> List<u8> {
  List.filled_by(96 * 32, at => {
    (x, y) = (2 * (at % 96) - 95, 2 * (at / 96) - 31)
    if x * x + 9 * y * y < 8500 { u8(255) } else { u8(0) }
  })
}

fn main() {
  routine = pixelbox.load(assembler.assemble(shrink).bytes, max_memory: 0)
  pixels = oval()
  photo = Source { bytes: pixels, frame: Frame(96, 32) }

  // The routine's one target is the whole canvas.
  var canvas = List.filled(24 * 8, u8(0))
  output = routine.run([photo], edit canvas, [Frame(24, 8)], fuel: 100_000) catch error {
    Log.line("the routine failed: {error}")
    return
  }

  for row in canvas.chunks(24) {
    Console.print("|{row.map(level => " .:-=+*#".bytes[level / 32]).utf8_lossy()}|")
  }

  Console.print("It used {output.fuel_used} fuel.")
}
```

Then `stet run` prints the thumbnail, with a character for each pixel:

```
|     .:-++++++++-:.     |
|   =################=   |
| =####################= |
|:######################:|
|:######################:|
| =####################= |
|   =################=   |
|     .:-++++++++-:.     |
It used 19411 fuel.
```

If you lend it only `Frame(96, 30)` of the photo, it's stopped with the fault "instruction 11 tried to load 1 byte at column 0 of row 30, outside source 0".

FORMAT.md describes the instructions, the bytecode and the assembly language. routines/ has ten samples, and `stet run demo/main.stet` shows a faulty routine being stopped at the edge of its tile.

## The calls
| Call | What it does |
|-|-|
| `load(bytes, max_memory, max_instructions)` | Checks bytecode and returns a Routine, which threads can share. It fails with `Rejected`. `max_instructions` is 10,000 if it's left out |
| `routine.run(sources, edit canvas, targets, fuel, arguments)` | Runs at most `fuel` instructions, and returns an `Output`, with any returned `value` and the `parameters` as the run left them. It fails with a `Fault`, which leaves the bytes written so far, or with a `Mismatch` if the call doesn't suit the routine and nothing ran |
| `routine.profile(…)` | Is called like `run`, and does the same. It returns the output or the fault, with a report of which loops are slow, and why |
| `Frame(width, height)`, `frame.crop(…)` | Describe a window. Widths and columns count bytes |
| `routine.parameters()`, `source_count()`, `target_count()` | Say what a routine needs |
| `routine.without_fast_loops()` | The same routine with every access checked, for comparison |
| `assembler.assemble(text)` | Returns bytecode, and the line of each instruction |

## Running a routine that you don't trust
Three things are up to the host:
- **Allow `max_memory` for each run, and 8 MB for each core.** A run has one copy of the routine's memory, which its threads share. The rest is scratch space, which doesn't grow with that memory or with the picture. The most that's been measured is 3 MB for each core.
- **Allow for slow fuel.** With every access checked, a unit takes about 3 ns. Many loops run in a faster way (see [Speed](#speed)), but a hostile routine can make that way slower, so it isn't used where it might take 50 times as long. The worst that's been measured on hostile routines, up to a photo of 12 megapixels, is 30 times as long, and 100 ns for each unit. That's for the fuel that you allow, even if the routine faults before it's used, and it leaves out the system's time to supply a page of memory that's touched for the first time. To measure it, run `budgets/run.sh fuel`.
- **Clear a target that held someone else's picture,** since `run` clears nothing. A routine can read its targets, as a watermark has to.

## Giving back several values
A routine's *parameters* are the registers that you set by passing `arguments`. It returns at most one value, but `output.parameters` has what each parameter held when the run ended. This routine gives back the darkest and brightest levels of a gray photo:

```
source photo
param int low high
int w h x y level
width w, photo
height h, photo
for y, 0, h
  for x, 0, w
    load8 level, photo[x, y]
    min low, low, level
    max high, high, level
  end
end
```

The values have the order and the types of the arguments, so another run can carry on from them:

```stet
// `photo` has the levels 10, 200, 30 and 40, and `other` has 5, 6, 7 and 8.
var canvas = List<u8>()
first = routine.run([photo], edit canvas, [], fuel: 1000, arguments: [:int(255), :int(0)])
both = routine.run([other], edit canvas, [], fuel: 1000, arguments: first.parameters)
[:int(low), :int(high)] = both.parameters else panic("it was given two ints")
Console.print("{low} to {high}")  // 5 to 200
```

A parameter that's never written comes back as it was given, and being a loop's counter counts as a write. Giving them back uses no fuel. The output of `profile` has them too, and a `Fault` or a `Mismatch` has none.

A NaN that passes to or from the host loses its other bits, and reads as 0x7fc00000. So use an `int` for raw pixels, and not a `float`.

Keep scratch values in other registers, since a loop has to find the last value of a parameter that it writes. Most loops of rows just run their last row on its own for that. But a write under an `if`, in short rows or in a picture that's one long row can make a fast loop 5 to 40 times slower.

## Loading
`max_memory` limits a routine's own memory, which holds its data, and `max_instructions` limits its code. Each `else` and `end` counts as an instruction, and data and registers don't. Bytecode that declares more is refused as `too_many_instructions`, before any of them is read, so a long routine costs no more to refuse than a short one.

Loading makes one copy of the data. This is the worst that's been measured beyond that and the bytecode, on code that's made to be costly:

| `max_instructions` | Memory | Time |
|-|-|-|
| 10,000, the default | 54 MB | 0.1 s |
| 100,000 | 168 MB | 0.3 s |
| 1,000,000 | 1.4 GB | 2.5 s |

So allow 64 MB for each load at the default. The times depend on the machine, and the first has been 0.3 s on another. Each further instruction that you permit adds about 1.4 KB and 2.5 µs. A Routine keeps most of that memory until it's dropped. To measure these, run `budgets/run.sh loading LIMIT` on Linux. The last two rows are for a mixture of code that takes more memory than any that it tries. The top of budgets/loading.stet describes that mixture.

## Speed
The machine normally checks each load and store as it's made, and that's called *checked* code. But as a `for` loop begins, it tries to work out every address that the loop can touch. If they're all allowed and nothing else can fault, the loop is *cleared*. It then runs as a *fast loop*: without those checks, many passes at a time, and on several cores if the picture is large. The picture, the fuel used and any fault are the same either way. LOOPS.md says which loops are cleared.

These times are for a photo of 12 megapixels, on four cores of a Xeon with AVX-512. To measure them, build bench/main.stet with `stet build bench/main.stet -o tmp/bench`, and run that.

| Sample | Time | Gain over checked code |
|-|-|-|
| gray, halve, lighten, shrink | 2 to 4 ms | about 150 times |
| resize, scale, watermark | 1 to 5 ms | 50 to 80 times |
| blur | 20 to 30 ms | about 280 times |
| dither, histogram | 8 to 13 ms | 100 to 150 times |

bench/uploads.stet is a host that runs all ten on two such photos and 500 avatars. Its runs take about 110 ms in all, or 240 ms with `STET_CORES=1`. A sample's run needs under 50 KB of scratch space on each thread.

If a routine is slow, call `profile` in place of `run`, and print its report. That says where the fuel went, and what to try for each loop that wasn't cleared. LOOPS.md works through an example. A report has three kinds of fuel:
- *Checked* fuel was used with every access checked.
- *Stepwise* fuel was used by a cleared loop that still had to go a pass at a time, since each pass may need the one before. **That can be slower than checked code.** Finding a photo's brightest spot has taken 500 ms, against 270 ms checked. To compare the two, time `routine.without_fast_loops()`.
- *Fast* fuel is the rest of what cleared loops used. **It gains little in a loop of few passes,** since a loop is cleared again each time that it begins. A small loop on its own gains nothing at 8 passes, and is about twice as quick at 16 and five times at 64.

## What's proved, and what's only tested
A proof doesn't rule out a panic unless it says so here.

**Proved of the whole run**
- No byte of the canvas outside the targets changes, whatever the routine does and however it ends. That covers `run` and `profile`, with checked code, every kind of fast loop, and threads. Sources can't be written at all.
- A run's memory starts as the loaded routine's data, and then zeros.
- An output of `run` or `profile` has one value for each parameter, of its type, and the same routine's `run` never refuses those as its arguments. Which values they are is only tested.

**Proved of reading**
- A checked load returns the bytes at its address, which belong to its window.
- A fast loop's loads ask only for bytes of their windows. This holds of src/reader.stet, and no proof stops a later change from reading in another way. Adding to a count in place, as a histogram does, reads just the bytes that it writes.
- Both are about positions in a buffer. That they're read from the right picture's buffer is only tested.

**Proved of loading and of checked code**
- A decoded routine names only spaces that it declares, and its loops and jumps are in range. It has no more memory than the host allowed.
- A routine that loads has just as many instructions as its bytecode declares, and no more than the host allowed. One that's refused for its length declares more than that, and the refusal gives its count and names no instruction.
- No index or sum in the decoder or the assembler can fail. They still assume three facts about their own state, and would panic if one were false.
- Checked code can't panic, and executes no more instructions than it has fuel for. An access is allowed exactly when all of its bytes are in one row of its window, and a refused store changes nothing.
- A crop has no byte that its frame doesn't, and a frame that's accepted for a buffer has none outside it.

**Proved of a loop's plan.** Loading turns a loop into a plan of what each pass computes. These rules hold of that plan, however its arithmetic overflows, but that it's the right plan for your loop is only tested.
- A cleared loop never divides by zero or goes outside a window, and each of its loads and stores goes where checked code would. For some addresses, such as a column that's scaled by a float, the machine finds the lowest and the highest by computing them all, and the proof takes those two to be right.
- A loop is cleared only if there's fuel for the most that the plan says it can use.
- A range of addresses is accepted exactly when checked code would accept every address in it.
- Simplifying arithmetic changes no value, hides no division by zero, and moves no address that could be inside a window.
- Each rule for merging additions, multiplications, shifts and masks into one step keeps the result.
- When neighboring bytes are loaded or stored together, as a pixel's channels are, the same bytes are read or written.
- Rows are only found to be independent if none can touch a byte that another stores. There are two exceptions. Many rows may add to the same count at one place in the code, as a histogram does, and a load whose value isn't used is ignored.
- If a store and another load or store can touch one byte on different passes of a row, they're marked to keep their order. That leaves out a store that overwrites its own bytes, a load that comes before the row's passes, and a load whose value isn't used.
- Rows that are shared among threads each keep to their own stretch of the canvas.

**Only tested**
- A fast loop gives the same output, fault and bytes as a checked one. Both are compared with a plain interpreter, on generated routines. The proofs above stop short of these parts:
  - turning a loop into its plan, with its inner loops, its `if`s and its fuel
  - finding the plan's totals, its counts, its registers that step evenly and the stores that can be joined
  - turning the plan into vector steps, what those compute, and the order that they run in
- Nothing outside a routine's windows affects its result. Damaged routines are run twice, with all the other bytes changed.
- Types are checked, instructions compute, fuel is counted and faults are reported as FORMAT.md says, and valid routines, crops and frames are accepted.
- A loaded routine has the instructions, data and parameter types that its bytecode gives, and the assembler writes the right bytecode.
- Each parameter comes back as the routine last wrote it, or else as it was given. Generated routines are compared with the plain interpreter, or with checked code if they're large or use threads.
- Planning a loop, deciding whether to clear it and running it fast never panic or hang. That's tried on arbitrary well-typed routines, on damaged ones, and on a megabyte of the shapes that cost most to load.
- Loading takes at most 64 MB at the default limit. It's measured on nearly 900 shapes of hostile code.
- A run holds at most 8 MB for each core, beyond its memory. It's measured on each kind of loop, and on passes that need the most scratch space.
- Bytecode that declares too many instructions is refused for that, whatever follows the count, and a routine runs the same under any limit that lets it load.
- Fuel bounds a fast loop's time. Loops that skip costly work are timed against checked code, on pictures of 1 MB and of 12 megapixels.
- A loop is cleared when it should be. Generated loops are lent a window that they just fit, and one that they just miss. Generated indexes and divisors are tried against the rule in LOOPS.md.
- Independent rows run side by side, and a few long ones take no longer than the same bytes in one row.
- `profile` gives the same output, fault, bytes and loop counts as `run`. They share one interpreter, which lets the profiler read its state but not change it.
- A report is true, and making it never panics or hangs. On generated routines, its figures and its common reasons are compared with what the plain interpreter saw. Which instruction ties two passes is tried on chosen cases, and so are the other reasons, apart from a pass of over 2^29 fuel, which takes a vast routine.

**Checked at run time.** Where a fast loop has to compute a column or a row as it goes, as for a table lookup, that's tested against the range that was cleared. A fast store also tests that its space isn't a source. The proofs about bytes rest on those tests, so a bug in planning a loop or computing its steps could cause a panic or a wrong picture, but not a run that ends having reached outside a window. The compiler keeps its own tests of a buffer's ends too.

## A map of the code
A routine is decoded and its loops are planned once, as it's loaded. A run then interprets it, and tries to clear each planned loop as that begins. Each file starts by saying what it's for.

| Job | Where it is |
|-|-|
| The public calls | pixelbox.stet and assembler.stet |
| Decoding | `decoder` and `bytecode`, in src/ like the modules below |
| Checked code | `machine`, with `operation` for arithmetic, and `spaces` and `window` for accesses |
| Planning a loop | `plan` leads. `usage` finds the registers that matter, `translation` makes a `graph` of the values in a pass, `refinement` (with `channels` and `tallies`) simplifies that, and `schedule` (with `sums`) turns it into steps |
| Clearing a loop | `fast_loops` leads. `clearance`, `span` and `reach` bound its addresses, and `chain` finds the passes that depend on each other |
| Deciding whether it pays | `cost` and `locality` protect the host from slow fuel, and `tuning` only guesses which way is quicker |
| Running a cleared loop | `method` chooses among `batch`, `byte_tables` and `sweep`. Those use `lanes`, `transfer` and `reader`, and `threads` shares out the rows |
| Reports | `profiler` makes a `report`, with `blame`, `survey` and `ties`, and `wording` prints it |
| Proofs | Claims stand beside the code, with `meaning` and the `_laws` files. proofs/ keeps those that took long to find |

The checks are in four folders, and `sh .ci/run` runs all the proofs, tests and scripts.

| Folder | What it holds |
|-|-|
| tests/ | Tests in Stet, which `stet test` runs along with the .tests files beside the code. `model` is a plain interpreter that shares no code with the package. Generators use `writer` to make `cases`, `calls` compares two ways of running a routine, and `shorthand` lets a semicolon end a line |
| test/ | Scripts, which run only with `stet test --scripts`. They check what needs a built program, such as real time, memory and threads |
| budgets/ | Programs that fail if a bound on time or memory is broken. The scripts run them by `budgets/run.sh` |
| bench/ | Timings of the samples, which have no bound to meet |
