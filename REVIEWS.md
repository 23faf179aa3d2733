# Reviews

## 2027-01-08, at ffe1ef2
**No bug found.** These were tried through a host that isn't committed, on four cores of an AMD EPYC with AVX-512.

- About 2 million routines from a new generator, most of them then mutated: nests with `if`s, short loops, counts, floats, parameters, overlapping targets, tight windows and scant fuel. `run`, checked code and `profile` agreed on every output, fault and byte, and nothing panicked. 6,000 had pictures large enough for threads, and 200,000 ran without AVX-512.
- 8,000 of those, and the int and float operations on edge values, against a separate model written from FORMAT.md. All agreed.
- Odd assembly text, a loop of 2^32 - 1 passes, and routines that are built to waste time or memory. No load at the default limit took over 54 MB.
- Not tried: damaged bytecode, and several host threads sharing one Routine.

### Gaps for the owner to decide
None gives a wrong picture or breaks a rule outright. Each routine declares `source photo` and `target out`, and a semicolon separates lines.

1. **A hostile routine can make fuel 55 to 100 times slower than checked code.** README.md said about 15 times, and bench/fuel.stet allows 50. Should such a loop stay checked?
   - The routine is `param bool p; int x a c s t y e; while true; add t, t, 1237; rem s, t, 3000; rem y, t, 2800; add e, y, 128; for x, y, e; move a, 0; if p; LOADS; end; store8 a, out[0, 0]; end; end`. LOADS is `load32 c, photo[s + K, x]; add a, a, c` for the 98 values K = 0, 128, 256 and so on.
   - Given false and 10,000,000 fuel, it takes 1.1 s on a photo of 16,000 by 3,000 bytes, and 2.0 s on one of 16,384 by 3,000. Checked code takes 0.02 s.
2. **Raising `max_instructions` can cost more memory than README.md said:** 168 MB at 100,000 and 1.39 GB at 1,000,000, against 161 MB and 1.2 GB. Take bench/shapes.stet's "stores (58 by 14) under an if and an else in rows", 292 or 2,265 times, and fill the rest with `for x, m, n; load8 r0, out[r0, x]; end`. The benchmark tries no such mixture.
3. **Some ordinary, safe loops run checked, and NOTES.md's exceptions to rule 4 don't plainly name them.** Each is the body of `for x, 0, 4000`, on windows 4,000 wide, and ends with `store8 v, out[x, 0]`. The report's advice to clamp is apt.
   - A pixel scaled by a float, with 256 bytes of memory: `load8 v, photo[x, 0]; to_float f, v; fmul f, f, 0.5; to_int v, f; load8 v, memory[v]`. README.md could be read as promising this one.
   - A float that steps: `to_int c, f; fadd f, f, 0.5; load8 v, photo[c, 0]`.
   - A divisor that's made odd: `load8 v, photo[x, 0]; bit_or v, v, 1; div v, 255, v`.
4. **`profile` can take seconds where `run` faults at once,** as NOTES.md allows. With 2^56 fuel and a photo 4,000 wide, take `for x, 0, 2000000000; to_float f, x; SCALE; to_int c, f; load8 v, photo[c, 0]; store8 v, out[0, 0]; end`, where SCALE is 60 of `fmul f, f, 0.99`. `run` takes 2 ms and `profile` 6 s. A modest fuel limit prevents it.
5. **Scratch in a parameter is as slow as README.md warns.** With every register a parameter, watermark.pxa goes from 2.4 to 60 ms on 12 megapixels, and histogram.pxa from 3.5 to 100 ms on one row of 12 MB.
6. **A NaN loses its bits on the way to or from the host.** `param float f; store32 -1, out[0, 0]; load32 f, out[0, 0]` gives back a NaN whose bits read as 0x7fc00000, not 0xffffffff, and any NaN argument arrives as that. It matters only to a plug-in that keeps raw pixels in a float parameter.
