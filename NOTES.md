# Notes

## Open questions
- Is the limit of 50 times checked code's time meant for a run that faults early? It's taken to be about the fuel that the host allows. Checking a long loop can take far longer than checked code does to fault near its start, though never longer than that loop's fuel would buy.

## Rules that must always hold
1. A routine never changes a byte outside its own memory and the writable windows that it was lent, whatever its address arithmetic does.
2. A routine never sees a byte outside its own memory and windows, nor anything that an earlier run left, except what the host lends it in a window.
3. Nobody can tell a fast loop from a checked one by what it does: the same output, or a fault at the same instruction with the same bytes already written.
4. A simple counted loop takes the fast version if its whole span is allowed and nothing else in it can fault, going by the ranges that README.md says can be worked out, and apart from those that are listed below as staying checked. A short loop takes it as part of the loop around it. Any other loop runs with every access checked.
5. No routine, however damaged or hostile, crashes or hangs the host. It's refused, or it ends with its output or a fault, in a time that's bounded by its fuel.
6. A fault says which instruction failed and why, and that instruction has changed nothing.
7. No routine with more instructions than the host allows is ever loaded, and no routine within that limit is refused for its length.
8. A routine that loads gives the same output, fault, bytes and loop counts, and as fast, whatever limit it was loaded under.
9. With the default limit, loading takes at most 64 MB beyond the bytecode and one copy of its data, however hostile the code.
10. Profiling gives the same output, fault, bytes and loop counts as `run`.
11. A report is true of what `run` does. Its figures add up exactly to the fuel used, and every reason holds.
12. `run` does none of a report's work, and a report's size depends on the routine's loops, never on how long it ran.
13. An output has one value for each parameter, in the order of the arguments, and of its declared type. It's the last that the routine put there, even as a loop's counter, or else the argument.
14. Giving back parameters uses no fuel, and changes no routine's returned value, fault or bytes. A fault or a mismatch gives none back.
15. Beyond one copy of the routine's memory, a run holds at most 8 MB for each core, however large that memory is and however hostile the code.
16. A routine takes at most 50 times as long as checked code does to use the same fuel, on a photo of 12 megapixels as on a small one.

## Other rules
- The limits are the host's. It has to name the memory when it loads a routine, and the fuel when it runs one. `max_instructions` is 10,000 unless it names another, which may be 0.
- Instructions are counted as FORMAT.md numbers them, so each `else` and `end` counts, and data and registers don't.
- The count that the bytecode declares decides whether a routine is too long, whatever follows it, so a long one costs no more to refuse than a short one. A problem that comes before the count is reported instead.
- A window is a rectangle of bytes in a picture, so a tile can be lent without the bytes between its rows. An address is a column and a row.
- Read-only windows may each come from a different buffer, but all writable ones are rectangles of one *canvas*.
- A routine that stores to a read-only window is refused when it's loaded.
- A routine sees what's already in its targets, and `run` clears nothing, since a watermark has to blend.
- A run may use several cores for a large picture, when they're idle. Its result is the same on any number.
- Targets may overlap, and a store to one then shows in the other.
- A window may be empty. Every access to it faults.
- A run's memory is dropped when it ends, so the host never sees it.
- These loops stay checked, even if they're safe. Only the speed and `Output.loops` show the difference.
  - One whose index or divisor is only safe because of a condition, a float or a single bit, as README.md's rule says.
  - One of under 8 passes, unless it's unrolled into a longer one, since clearing made such loops up to five times slower.
  - One that makes over 1,024 values in a pass, or has blocks over 16 deep, which bounds the scratch space.
  - One that may skip so much that its fuel wouldn't pay for computing every branch. That's when a pass has over 32 steps, or over one dependent step, for each instruction of the shortest pass, or when the loop has more values than the least fuel that all its passes can use. An `fmul`, an `fdiv` or an `fsqrt` is 4 steps, and a loop has to pay for the steps of at least 64 passes.
  - One with an `if`, whose passes have over those 32 steps once each cache line that an access starts at or may jump to counts as 32. That's 64 in a loop of under 64 passes, and 128 if the access goes a pass at a time. So it can have about one access that goes down a picture, or anywhere in it, for each instruction of the shortest pass. Moving along a row by up to 4 bytes isn't a jump, and a small table has few lines.
  - One with inner blocks, once unrolling has gone through 65,536 instructions and two for each of the routine's, which bounds the time to load.
- `Output.loops` says how the loops were run, and isn't part of a routine's answer, so it changes when more of them can be cleared. A loop of rows counts as `checked` even when one check clears all its rows.
- A loop has to find the last value of each parameter that it writes, unless the routine is sure to overwrite that. Only the speed, `Output.loops` and a report show it.
  - A loop of rows may leave its last row to run on its own. It's then reported like any other whose first rows were cleared. Short rows are unrolled instead.
  - A write that an `if` may skip ties each pass to the one before, as it does for a register that's returned.
- Rows are taken to depend on each other if their spans can't rule that out, as when a store's row is clamped or comes from a pixel, or if there are more pairs of accesses to compare than their passes' least fuel.
- Under 64 rows whose passes each need the one before only run side by side if that's estimated to be quicker. Otherwise each is run and reported as a loop on its own.
- Rows are also left to run one by one if their fuel wouldn't pay for what may be skipped as each starts, or if their count takes over 16 more values to find than the least fuel that they use outside their passes.
- A span never depends on what the pixels hold. Arithmetic is simplified first, so a loop may be cleared where README.md's rule wouldn't promise it, as with `sub v, v, v`.
- A register that goes from pass to pass has a span only if each pass leaves it alone, or adds or subtracts one amount that the loop doesn't change. Several constants count as one amount.
- A value that depends on a pixel may have no span if its arithmetic could overflow, even where the result wraps back.
- An access under an `if` has to be inside on every pass for its loop to be cleared, even on those that skip it. A cleared loop may rewrite a byte that it skips, with the value that's there.
- A loop whose count comes from a parameter, or from a register that's set outside the loop around it, isn't short.
- A short loop of 8 to 16 passes is first tried as a row. It's unrolled if that clears no rows.
- A loop of rows that are short, at 8 to 16 passes, doesn't get "isn't simple" for its inner `for`, since that would be false.
  - If one check cleared only its first rows, it gets a reason that says so, and that names the inner `for`. This comes first, as "isn't simple" would.
  - If no rows were cleared, it gets the reason that it wasn't cleared as a simple loop.
- A loop's reasons are listed in the order that they first applied.
- "Isn't simple" names the lowest instruction of any of its four kinds. An inner `for` that writes its own counter or limit isn't short, and one that takes the outer loop's counter or limit as its counter is a write to that.
- A loop that's too large to unroll is still searched for a `while`, a `return` or a write to its count. But past the point where unrolling gives up, an inner `for` whose count is computed in the loop isn't blamed, since it may be short.
- A loop that makes over 1,024 values gets that as its reason, and not "isn't simple".
- The columns that an access may touch include its last byte, and cover every pass of the short loops around it. Its columns may be worked out when its rows can't be, or the other way round.
- To name the right access, `profile` may measure a whole loop where `run` gives up early. It does so once for each loop, and only if the fuel would last that loop.
- Fuel is stepwise for the whole of a loop, each time that it's cleared with a chain. Rows that run side by side, totals and counts are fast. The instruction that's named is from the first such time.
- That instruction is the last write to a register that goes from pass to pass, or else an access that may meet another pass. If there were too many accesses to compare, it may be any store.
- An inner loop from `x` to `x + 4` counts as short. If that sum may wrap, the loop around it gets a reason of its own, which names the inner `for`.
- A divisor or a limit is blamed before an access. An access's columns or rows "couldn't be worked out" if they could be anything, or if the arithmetic that makes them may wrap.
- A printed report names an instruction by its number if the lines that it's given don't reach that far.
