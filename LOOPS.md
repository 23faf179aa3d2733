# Fast loops
This page is for a routine's author. It says which loops run fast, and how to find and mend one that doesn't. README.md explains its terms, and none of this changes what a routine does.

## Which loops are cleared
A *pass* is one time through a loop's body. A `for` is *simple* if it writes neither its counter nor its limit, makes at most 1,024 values in a pass, and has no `while` or `return`. It may have `if`s, and *short* loops, whose count is a constant of at most 16, such as `-1, 2`, or from `x` to `x + 4`. Those are unrolled.

On entering a simple loop with at least 8 passes, the machine works out the span of columns and rows that each access can touch. The loop is *cleared* if every span is inside its window, no divisor can be zero and the fuel will last, whichever way each `if` goes. Any other loop runs with every access checked.

**The check knows only the lowest and the highest that each int can be.** It starts from the counters, the values that the loop leaves alone or steps evenly, and the 0 to 255 or 65,535 of a `load8` or a `load16`. It follows those through int arithmetic, one instruction at a time, so a byte can be looked up in a table of 256. It never looks at a condition, a float or a single bit:

| An index or a divisor that changes, and comes from | Is taken to be |
|-|-|
| a `select`, or a write under an `if` | either choice, whatever was tested |
| `bit_and`, `bit_or`, `bit_xor` or `rem` | possibly 0, even after `bit_or v, v, 1` |
| a float, a `load32`, any other register that an earlier pass left, or arithmetic that may overflow | any int |
| a shift by a count that changes, a division by what may be negative, or a bit operation on negative numbers | any int, unless it's masked by one that isn't negative |

The one exception is an index that depends on no load and on nothing that an earlier pass left, such as a counter that's scaled by a float. All of its values are computed in advance. **The way around this limit is to clamp, as the last step:** `max v, v, 0` and `min v, v, 255` for an index, or `max v, v, 1` for a divisor.

A cleared loop computes every branch, so one that may skip much of its body stays checked too. For each instruction of its shortest pass, it can have about 32 steps, or one access that jumps about the picture, or one step that needs the pass before. NOTES.md has the exact rules. So finding a crop's edges with `min left, left, x` and the like under an `if` runs checked. `select at, is_bright, x, left` and then `min left, left, at` gets it cleared.

## Loops of rows
A *loop of rows* has a simple loop inside, with the same count each time, and stores nothing outside that. If its rows don't depend on each other, one check clears them all, or all those before the first that could fault. Rows are independent if none uses a register that the one before left, unless it steps evenly, and the spans show that each keeps to its own row or column of the bytes that are stored. So a row may start from a pixel, and may read what it stored earlier.

## How a cleared loop runs
A cleared loop can't fault, so it runs 256 passes at a time with vector instructions, and a large picture's rows are shared among the cores. If each pass needs the one before, as in a dither, the rows run side by side. That's several times quicker if the value is kept in a register, and not read back from a target. Where the rows depend on each other too, the dependent steps run a pass at a time, and a report calls the loop's fuel stepwise. That's little faster than checked code, and can take nearly twice as long. A few long rows are stepwise too, since they'd gain nothing side by side, so each runs as it would alone. A short filter needs about 8 rows, and 64 are enough for any.

The check is made each time that a loop is entered, so a loop of few passes gains little, though a report calls its fuel fast. It does better inside a loop of rows, which one check clears.

`Output.loops` counts the loops that were `checked`, `chained` (cleared, with passes that may depend on each other) and `batched` (cleared, with none). A loop of rows counts as checked, and its inner loop once for each row. A short loop that was unrolled isn't counted. Of the samples, the dither and the histogram are chained, and the rest are batched.

## Finding a slow loop
This routine averages each byte of a gray photo with the one on its left, and has an `if` for the edge:

```
source photo
target out
int w h x y level left
bool is_inside
width w, out
height h, out
for y, 0, h
  for x, 0, w
    load8 level, photo[x, y]
    move left, level
    lt is_inside, 0, x
    if is_inside
      load8 left, photo[x - 1, y]
    end
    add level, level, left
    shr level, level, 1
    store8 level, out[x, y]
  end
end
```

Call `profile` in place of `run`. `"{report}"` names instructions, and `with_lines` names the assembler's lines:

```stet
assembly = assembler.assemble(text)
routine = pixelbox.load(assembly.bytes, max_memory: 0)
found = routine.profile([photo], edit canvas, [Frame(400, 300)], fuel: 10_000_000)
Console.print(found.report.with_lines(assembly.lines))
```

```
The run used 1,200,003 fuel, with 3 (0.0%) outside every loop.

The loop at line 8 used 1,199,400 (99.9%): 1,199,400 checked.
- An access may be outside its space (300 times).
  The first time, line 13 may touch columns -1 to 398 of row 0 in source 0, which is 400 by 300.
  Try clamping the address with `max` and `min`, since an `if` around it doesn't help.

The loop at line 7 used 600 (0.0%): 600 checked.
- It isn't simple (once).
  That time, it was because line 8 is an inner `for` that isn't short.
  Try a constant inner count of at most 16, or many rows that are alike, independent and each cleared.
```

Start with the first loop, which has the most slow fuel. A cleared loop computes both branches of an `if`, so line 13 has to be inside even where it's skipped. Clamping its column makes the same picture:

```
source photo
target out
int w h x y level left at
width w, out
height h, out
for y, 0, h
  for x, 0, w
    load8 level, photo[x, y]
    sub at, x, 1
    max at, at, 0
    load8 left, photo[at, y]
    add level, level, left
    shr level, level, 1
    store8 level, out[x, y]
  end
end
```

One check now clears all the rows, so the loop around them has all their fuel:

```
The run used 960,603 fuel, with 3 (0.0%) outside every loop.

The loop at line 6 used 960,600 (100.0%): 960,600 fast.
```

A host can read all of this as values, which src/report.stet describes:

| Field | What it holds |
|-|-|
| `found.ending` | `:output(Output)` or `:fault(Fault)`. A `Mismatch` is a failure, as it is for `run` |
| `report.fuel_used`, `outside` | All the fuel, and the part that was used outside every `for`. An instruction that faults uses none |
| `report.loops` | An entry for each `for` that has fuel or a reason, with the most checked and stepwise fuel first |
| `entry.instruction` | The number of the `for` |
| `entry.checked` | Fuel used with every access checked, by its `end` and by the instructions that are in no `for` further in |
| `entry.stepwise`, `tie` | Fuel used while it was cleared but some steps went a pass at a time, and an instruction that may tie one pass to another |
| `entry.fast` | All other fuel used while it was cleared, including that of the loops inside it |
| `entry.findings` | Each `Reason` that it wasn't wholly cleared, with how many times that applied, and the details of the first |
