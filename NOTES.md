# Notes

## Rules that must always hold
1. A routine never changes a byte outside its own memory and its targets, whatever its address arithmetic does.
2. A routine never sees a byte outside its own memory and windows, nor anything that an earlier run left, unless the host lends it that in a window.
3. No routine, however damaged or hostile, crashes or hangs the host. It's refused, or it ends with its output or a fault.
4. A fault says which instruction failed and why, and that instruction has changed nothing.
5. Nobody can tell a fast loop from a checked one by what it does: the same output, or a fault at the same instruction with the same bytes already written.
6. A simple loop is cleared if its whole span is allowed and nothing else in it can fault, going by the ranges that LOOPS.md says can be worked out, unless it's listed below as staying checked. A short loop is cleared as part of the loop around it. Any other loop runs with every access checked.
7. A run takes at most 50 times as long as checked code would take to use the fuel that the host allows, even if it faults early, and on a photo of 12 megapixels as on a small one.
8. Beyond one copy of the routine's memory, a run holds at most 8 MB for each core, however large that memory is and however hostile the code.
9. No routine with more instructions than the host allows is loaded, and no other is refused for its length. The limit makes no difference to what a loaded routine does, or how fast.
10. With the default limit, loading takes at most 64 MB beyond the bytecode and one copy of its data, however hostile the code.
11. An output has one value for each parameter, in the order of the arguments and of its declared type, at no cost in fuel. It's the last that the routine put there, even as a loop's counter, or else the argument. A fault or a mismatch gives none back.
12. `profile` gives the same output, fault, bytes and loop counts as `run`, and its report is true of that run. The figures add up exactly to the fuel used, and every reason holds.
13. `run` does none of a report's work, and a report's size depends on the routine's loops, never on how long it ran.

## Other rules
These add to SPEC.md, README.md and the two pages that hold its detail, FORMAT.md and LOOPS.md.

### Loading
- `max_instructions` may be 0. A problem that comes before the count of instructions in the bytecode is reported in place of too high a count.
- A routine that stores to a source is refused when it's loaded.

### Windows and memory
- Targets may overlap, and a store to one then shows in the other.
- A window may be empty. Every access to it faults.
- A run's memory is dropped when it ends, so the host never sees it.
- A run uses more cores only when they're idle, and its result is the same on any number.

### Safe loops that stay checked
Only the speed, `Output.loops` and a report show this. `Output.loops` isn't part of a routine's answer, so it changes when more loops can be cleared.
- A loop of under 8 passes stays checked, unless it's unrolled into a longer one, since clearing made such loops up to five times slower.
- So does one that makes over 1,024 values in a pass, or has blocks over 16 deep, which bounds the scratch space.
- So does one with inner blocks, once unrolling has gone through 65,536 instructions and two for each of the routine's, which bounds the time to load.
- So does one that may skip so much that its fuel wouldn't pay for computing every branch. That's when a pass has over 32 steps, or over one dependent step, for each instruction of the shortest pass, or when the loop has more values than the least fuel that all its passes can use.
  - An `fmul`, an `fdiv` or an `fsqrt` is 4 steps, and a loop has to pay for the steps of at least 64 passes.
  - If the loop has an `if`, each cache line that an access starts at or may jump to is 32 steps. That's 64 in a loop of under 64 passes, and 128 if the access goes a pass at a time. Moving along a row by up to 4 bytes isn't a jump, and a small table has few lines.

### Spans
- A span never depends on what the pixels hold. Arithmetic is simplified first, so a loop may be cleared where the rule for ranges wouldn't promise it, as with `sub v, v, v`.
- A register that goes from pass to pass has a span only if each pass leaves it alone, or adds or subtracts one amount that the loop doesn't change. Several constants count as one amount.
- A value that depends on a pixel may have no span if its arithmetic could overflow, even where the result wraps back.
- A cleared loop may rewrite a byte whose store an `if` skips, with the value that's there.

### Short loops and rows
- A loop whose count comes from a parameter, or from a register that's set outside the loop around it, isn't short. Nor is one that writes its own counter or limit.
- A short loop of 8 to 16 passes is first tried as a row. It's unrolled if that clears no rows.
- Rows are taken to depend on each other if their spans can't rule that out, as when a store's row is clamped or comes from a pixel, or if there are more pairs of accesses to compare than their passes' least fuel.
- Rows also run one by one if their fuel wouldn't pay for what may be skipped as each starts, or if their count takes over 16 more values to find than the least fuel that they use outside their passes.
- Under 64 rows whose passes each need the one before only run side by side if that's estimated to be quicker. Otherwise each is run and reported as a loop on its own.

### Parameters in loops
- A loop has to find the last value of each parameter that it writes, unless the routine is sure to overwrite that.
- A loop of rows that leaves its last row to run on its own for that is reported like any other whose first rows were cleared. Short rows are unrolled instead.
- A write that an `if` may skip ties each pass to the one before, as it does for a register that's returned.

### A report's reasons
- A loop's reasons are listed in the order that they first applied. A divisor or a limit is blamed before an access.
- "Isn't simple" names the lowest instruction that's to blame, whatever its kind. An inner `for` that takes the outer loop's counter or limit as its own counter is a write to that.
- A loop that makes over 1,024 values gets that as its reason, and not "isn't simple".
- A loop that's too large to unroll is still searched for a `while`, a `return` or a write to its count. But past the point where unrolling gives up, an inner `for` whose count is computed in the loop isn't blamed, since it may be short.
- A loop of rows that are short, at 8 to 16 passes, is simple. If only its first rows were cleared, it gets a reason that says so and names the inner `for`, and that comes first, as "isn't simple" would. If none were, it gets the reason that it wasn't cleared as a simple loop.
- If the limit of an inner loop from `x` to `x + 4` may wrap, the loop around it gets a reason of its own, which names the inner `for`.

### A report's details
- The columns that an access may touch include its last byte, and cover every pass of the short loops around it. Its columns, its rows or both "couldn't be worked out" if they could be anything, or if the arithmetic that makes them may wrap.
- To name the right access, `profile` may measure a whole loop where `run` gives up early. It does so once for each loop, and only if the fuel would last that loop.
- Fuel is stepwise for the whole of a loop, each time that it's cleared with steps that go a pass at a time. Rows that run side by side, totals and counts are fast.
- The instruction that may tie two passes is from the first such time. It's the last write to a register that goes from pass to pass, or else an access that may touch another pass's bytes. If there were too many accesses to compare, it may be any store.
- A printed report names an instruction by its number if the lines that it's given don't reach that far.
