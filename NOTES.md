# Notes

## Open questions
SPEC.md is a brief, so these were decided here. The owner may want otherwise.
- **What is a window?** A rectangle of bytes in a picture, so that a tile can be lent without the bytes between its rows. An address is a column and a row, and not one number.
- **Can a run write to several pictures?** Only if they're in one buffer. Read-only windows may each come from a different buffer, but all writable ones are rectangles of one *canvas*, since Stet can't hold a list of mutable borrows.
- **Is a store to a read-only window a fault?** No. The routine is refused when it's loaded, before it sees a picture.
- **Is every loop cleared that could be?** SPEC.md says "wherever it can", but these stay checked. Only the speed and `Output.loops` show the difference.
  - One of under 8 passes, unless it's unrolled into a longer one, since clearing made such loops up to five times slower.
  - One that makes over 1,024 values in a pass, or has blocks over 16 deep, which bounds the scratch space.
  - One that may skip so much that its fuel wouldn't pay for computing every branch. That's when a pass has over 32 steps, or over one dependent step, for each instruction of the shortest pass, or when the loop has more values than the least fuel that all its passes can use.
  - One with inner blocks, once unrolling has gone through 65,536 instructions and two for each of the routine's, which bounds the time to load.
- **Is `Output.loops` part of a routine's answer?** No. It says how the loops were run, so it changes when more of them can be cleared. A loop of rows still counts as `checked` when one check clears all its rows, so that the six first samples count as they always have.
- **May a run use several cores?** Yes, for a large picture, when they're idle. Its result is the same on any number.
- **What about a routine that never ends, or asks for gigabytes?** SPEC.md gives no limits, so the package has none of its own. The host has to name both: the memory when it loads a routine, and the fuel when it runs one.
- **Should loading have a limit of its own?** It has none, and can take about 500 bytes for each byte of bytecode, so some tens of megabytes could exhaust a host that accepts them. `load` could take a limit, and leave the loops beyond it checked.
- **Should a routine see what's already in its targets?** It does, which lets it blend or count there. But a host that reuses a canvas without clearing it shows the last picture to the next routine. `run` could clear the targets unless it's asked not to.

## Rules that must always hold
1. A routine never changes a byte outside its own memory and the writable windows that it was lent, whatever its address arithmetic does.
2. A routine never sees a byte outside its own memory and windows, nor anything that an earlier run left.
3. Nobody can tell a fast loop from a checked one by what it does: the same output, or a fault at the same instruction with the same bytes already written.
4. A simple counted loop takes the fast version if its whole span is allowed and nothing else in it can fault, apart from the cases in the question above. A short loop takes it as part of the loop around it. Any other loop runs with every access checked.
5. No routine, however damaged or hostile, crashes or hangs the host. It's refused, or it ends with its output or a fault, in a time that's bounded by its fuel.
6. A fault says which instruction failed and why, and that instruction has changed nothing.

## Other rules
- Targets may overlap, and a store to one then shows in the other.
- A window may be empty. Every access to it faults.
- A run's memory is dropped when it ends, so the host never sees it.
- A span is worked out from types and arithmetic, and never from what the pixels hold. So a loop can be safe and still run checked.
- A register that goes from pass to pass has a span only if each pass leaves it alone, or adds or subtracts one amount that the loop doesn't change. Several constants count as one amount.
- A value that depends on a pixel may have no span if its arithmetic could overflow, even where the result wraps back.
- An access under an `if` has to be inside on every pass for its loop to be cleared, even on those that skip it. A cleared loop may rewrite a byte that it skips, with the value that's there.
- A loop whose count comes from a parameter, or from a register that's set outside the loop around it, isn't short.
- A short loop of 8 to 16 passes is first tried as a row. It's unrolled if that clears no rows.
