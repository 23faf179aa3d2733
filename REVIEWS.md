# Reviews

## 2027-01-08, at ffe1ef2
**No bug found.** These were tried through a host that isn't committed, on four cores of an AMD EPYC with AVX-512.

- About 2 million routines from a new generator, most of them then mutated: nests with `if`s, short loops, counts, floats, parameters, overlapping targets, tight windows and scant fuel. `run`, checked code and `profile` agreed on every output, fault and byte, and nothing panicked. 6,000 had pictures large enough for threads, and 200,000 ran without AVX-512.
- 8,000 of those, and the int and float operations on edge values, against a separate model written from FORMAT.md. All agreed.
- Odd assembly text, a loop of 2^32 - 1 passes, and routines that are built to waste time or memory. No load at the default limit took over 54 MB.
- Not tried: damaged bytecode, and several host threads sharing one Routine.

### Gaps for the owner to decide
None gives a wrong picture or breaks a rule outright. Each routine declares `source photo` and `target out`, and a semicolon separates lines.

1. **A hostile routine can make fuel 55 to 100 times slower than checked code.** README.md said about 15 times, and bench/fuel.stet allows 50. Should such a loop stay checked?
   - The routine is `param bool p; int x a c s t y e; while true; add t, t, 1237; rem s, t, 3000; rem y, t, 2800; add e, y, 128; for x, y, e; move a, 0; if p; LOADS; end; store8 a, out[0, 0]; end; end`. LOADS is `load32 c, photo[s + K, x]; add a, a, c` for the 98 values K = 0, 128, 256 and so on.
   - Given false and 10,000,000 fuel, it takes 1.1 s on a photo of 16,000 by 3,000 bytes, and 2.0 s on one of 16,384 by 3,000. Checked code takes 0.02 s.
2. **Raising `max_instructions` can cost more memory than README.md said:** 168 MB at 100,000 and 1.39 GB at 1,000,000, against 161 MB and 1.2 GB. Take bench/shapes.stet's "stores (58 by 14) under an if and an else in rows", 292 or 2,265 times, and fill the rest with `for x, m, n; load8 r0, out[r0, x]; end`. The benchmark tries no such mixture.
3. **Some ordinary, safe loops run checked, and NOTES.md's exceptions to rule 4 don't plainly name them.** Each is the body of `for x, 0, 4000`, on windows 4,000 wide, and ends with `store8 v, out[x, 0]`. The report's advice to clamp is apt.
   - A pixel scaled by a float, with 256 bytes of memory: `load8 v, photo[x, 0]; to_float f, v; fmul f, f, 0.5; to_int v, f; load8 v, memory[v]`. README.md could be read as promising this one.
   - A float that steps: `to_int c, f; fadd f, f, 0.5; load8 v, photo[c, 0]`.
   - A divisor that's made odd: `load8 v, photo[x, 0]; bit_or v, v, 1; div v, 255, v`.
4. **`profile` can take seconds where `run` faults at once,** as NOTES.md allows. With 2^56 fuel and a photo 4,000 wide, take `for x, 0, 2000000000; to_float f, x; SCALE; to_int c, f; load8 v, photo[c, 0]; store8 v, out[0, 0]; end`, where SCALE is 60 of `fmul f, f, 0.99`. `run` takes 2 ms and `profile` 6 s. A modest fuel limit prevents it.
5. **Scratch in a parameter is as slow as README.md warns.** With every register a parameter, watermark.pxa goes from 2.4 to 60 ms on 12 megapixels, and histogram.pxa from 3.5 to 100 ms on one row of 12 MB.
6. **A NaN loses its bits on the way to or from the host.** `param float f; store32 -1, out[0, 0]; load32 f, out[0, 0]` gives back a NaN whose bits read as 0x7fc00000, not 0xffffffff, and any NaN argument arrives as that. It matters only to a plug-in that keeps raw pixels in a float parameter.

## 2027-01-08, at 19579f4
**One minor bug, of speed and not of pictures.** This looked where the review above didn't, through a host that isn't committed, on four cores of an AMD EPYC. Nothing panicked, and no output, fault or byte was wrong.

- 2.6 million damaged copies of the samples' bytecode, against a separate decoder and model for FORMAT.md. They agreed on what's refused, and at which instruction. The 750,000 that loaded matched the model under `run`, checked code and `profile`, and so did each report's total fuel.
- 6,000 Routines, each run 24 times by host threads that shared it, on pictures of up to 1.5 million passes. All matched checked code.
- 550,000 mutants of the samples and of 23 other ordinary plug-ins, at sizes chosen for byte tables and for rows that run side by side. `run` and `profile` matched checked code.
- Windows past 4 GB in a buffer, a stride and a memory of 2^31 - 1, vast empty frames, 255 sources with 255 targets, and README.md's first program and three other routines.
- Hostile routines that skip costly work at the start of each row. The worst took 64 ns a unit, which is within README.md's 200.
- Not tried: a report's reasons against a separate model, and a `stet release` build.

Below, a semicolon separates lines. Unless it has its own declarations, a routine begins `source photo; target out; int x y v u a b s t; bool c`, and has windows of 4,000 by 3,000 and ample fuel.

### Bug
1. **Independent rows run a pass at a time, about 45 times slower, if each starts from a pixel.**
   - Input: a smoothing filter, `for y, 0, 3000; load8 u, photo[0, y]; for x, 1, 4000; load8 v, photo[x, y]; add u, u, v; shr u, u, 1; store8 u, out[x, y]; end; end`.
   - Right answer: one check clears all the rows, and the report calls their fuel fast. README.md says "If its rows don't depend on each other, one check clears them all", and that they run side by side if each pass needs the one before. NOTES.md has no exception for this. With `move u, 0` in place of the first load, that's what happens, in 1.4 ms.
   - What it did: it takes 67 ms, against 134 ms checked, and reports 59,985,000 fuel as stepwise. It advises "start each row afresh in a loop of rows" and "rows that are alike, independent and each cleared", and the routine already does both.
   - The same goes for a pass that reads the byte before it, as in undoing PNG's Sub filter: `for y, 0, 3000; for x, 1, 4000; load8 v, photo[x, y]; load8 u, out[x - 1, y]; add u, u, v; store8 u, out[x, y]; end; end`. That takes 80 ms, and 1.6 ms if `u` is kept in its register from 0.

### Gaps for the owner to decide
1. **A run can hold five times `max_memory` on four cores.** README.md doesn't warn a host that budgets by it. Should `max_memory` bound the whole run?
   - The routine is `target out; memory M; int x y v u; bool c; for x, 0, M; store8 1, memory[x]; end; for y, 0, 256; for x, 0, N; load8 v, out[0, y]; load8 u, memory[x]; lt c, u, v; if c; end; end; end`, where N is M / 64, and the target is 1 by 256.
   - The host peaks at 83 MB when M is 16 MB, and at 1,283 MB when it's 256 MB. Those use 436 million and 7 billion fuel, so a modest fuel limit prevents it.
2. **The plain way to find a crop's four edges, which the ticket names as a use, runs checked,** as NOTES.md allows. The body of its rows is `load8 v, photo[x, y]; lt c, 200, v; if c; min a, a, x; max b, b, x; min s, s, y; max t, t, y; end`, with the four edges as parameters. It takes 165 ms, and 45 ms with `select`, as the report advises.
3. **A divisor that's guarded by `select` runs checked,** which is one more for the last review's third gap. The body `load8 v, photo[x, y]; eq c, v, 0; select v, c, 1, v; div v, 255, v; store8 v, out[x, y]` takes 160 ms, and under 1 ms with `max`, as the report advises.
4. **Two or three very long rows can be slower than checked code, and still be reported as fast.** dither.pxa takes 101 ms on 2,000,000 by 2, against 65 ms checked.
