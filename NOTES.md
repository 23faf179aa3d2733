# Notes

## Open questions
SPEC.md is a brief, so these were decided here. The owner may want otherwise.
- **What is a window?** A rectangle of bytes in a picture, so that a tile can be lent without the bytes between its rows. An address is a column and a row, and not one number.
- **Can a run write to several pictures?** Only if they're in one buffer. Read-only windows may each come from a different buffer, but all writable ones are rectangles of one *canvas*, since Stet can't hold a list of mutable borrows.
- **Is a store to a read-only window a fault?** No. The routine is refused when it's loaded, before it sees a picture.
- **Should a very short loop be cleared?** SPEC.md says "wherever it can", but one of under 8 passes stays checked here, since clearing made such loops up to five times slower. So does one whose body uses over 1,024 values, which bounds the scratch space. Only the speed and `Output.loops` show the difference.
- **What about a routine that never ends, or asks for gigabytes?** SPEC.md gives no limits, so the package has none of its own. The host has to name both: the memory when it loads a routine, and the fuel when it runs one.

## Rules that must always hold
1. A routine never changes a byte outside its own memory and the writable windows that it was lent, whatever its address arithmetic does.
2. A routine never sees a byte outside its own memory and windows, nor anything that an earlier run left.
3. Nobody can tell a fast loop from a checked one by what it does: the same output, or a fault at the same instruction with the same bytes already written.
4. A simple counted loop of 8 passes or more takes the fast version, if its whole span is allowed and nothing else in it can fault. Any other loop runs with every access checked.
5. No routine, however damaged or hostile, crashes or hangs the host. It's refused, or it ends with its output or a fault.
6. A fault says which instruction failed and why, and that instruction has changed nothing.

## Other rules
- A routine can read its targets as well as write them, so it sees what the host left there.
- Targets may overlap, and a store to one then shows in the other.
- A window may be empty. Every access to it faults.
- A run's memory is dropped when it ends, so the host never sees it.
- A span is worked out from types and arithmetic, and never from what the pixels hold. So a loop can be safe and still run checked.
