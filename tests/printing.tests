// Checks the words of a report.
import ../assembler
import ../pixelbox { Frame, Source }
import ./profiles { Setup, assembled, edge, invert, report_of }
import ./shorthand { series }

test "given the assembler's lines, a report names those" {
  expect report_of(edge).with_lines(assembled(edge).lines) == """
    The run used 475 fuel, with 3 (0.6%) outside every loop.

    The loop at line 8 used 464 (97.7%): 464 checked.
    - An access may be outside its space (4 times).
      The first time, line 12 may touch columns -4 to 11 of row 0 in source 0, which is 16 by 4.
      Try clamping the address with `max` and `min`, since an `if` around it doesn't help.

    The loop at line 7 used 8 (1.7%): 8 checked.
    - It isn't simple (once).
      That time, it was because line 8 is an inner `for` that isn't short.
      Try a constant inner count of at most 16, or many rows that are alike, independent and each cleared.
    """
}

test "without them, it names instructions" {
  expect "{report_of(invert, Setup { photo: Frame(16, 3) })}" == """
    The run used 202 fuel, with 3 (1.5%) outside every loop.

    The loop at instruction 2 used 199 (98.5%): 1 checked, 198 fast.
    - It isn't simple (once).
      That time, it was because instruction 3 is an inner `for` that isn't short.
      Try a constant inner count of at most 16, or many rows that are alike, independent and each cleared.

    The loop at instruction 3 used 0 (0.0%).
    - An access may be outside its space (once).
      That time, instruction 4 may touch columns 0 to 15 of row 3 in source 0, which is 16 by 3.
      Try clamping the address with `max` and `min`, since an `if` around it doesn't help.
    """
}

test "a stepwise loop says what may tie its passes" {
  report = report_of("for x, 0, 15; load8 v, out[x, 0]; add v, v, 1; store8 v, out[x + 1, 0]; end")
  expect "{report}" == """
    The run used 61 fuel, with 1 (1.6%) outside every loop.

    The loop at instruction 0 used 60 (98.4%): 60 stepwise.
    - Some steps go a pass at a time, since instruction 1 may tie one pass to another.
      Try not to use what an earlier pass left, or start each row afresh in a loop of many rows.
    """
}

test "a loop that skips too many steps that need the pass before says so" {
  report = report_of("for x, 0, 16; lt c, x, 0; if c; {"mul s, s, s;".repeat(9)} end; end")
  expect "{report}" == """
    The run used 49 fuel, with 1 (2.0%) outside every loop.

    The loop at instruction 0 used 48 (98.0%): 48 checked.
    - It may skip too much to pay for the steps that go a pass at a time (once).
      Try choosing with `select` in place of `if`, or moving the work that's skipped to its own loop.
    """
}

test "a loop that skips loads from all over the photo says so" {
  loads = series(98, k => "load32 w, photo[{128 * k}, x]; add v, v, w")
  code = "for x, 0, 128; move v, 0; if c; {loads}; end; store8 v, out[0, 0]; end; move c, true"
  expect "{report_of(code, Setup { photo: Frame(16_384, 128) })}" == """
    The run used 514 fuel, with 2 (0.4%) outside every loop.

    The loop at instruction 0 used 512 (99.6%): 512 checked.
    - It may skip too much to pay for accesses that are spread over so many cache lines (once).
      Try choosing with `select` in place of `if`, or moving the work that's skipped to its own loop.
    """
}

test "a run that used no fuel has a report" {
  report = report_of(invert, Setup { fuel: 0 })
  expect "{report}" == "The run used 0 fuel, with 0 (0.0%) outside every loop."
}

// The details of the reason that a loop gets. Its body begins at line 7.
fn details(passes: Size, body: Str) -> Text {
  code = "move w, {passes}; for x, 0, w; {body}; end"
  report_of(code).with_lines(assembled(code).lines).lines()[4].trim_prefix("  That time, ")
}

test details {
  9, "while c; end"                             => "it was because line 7 is a `while`."
  9, "return x"                                 => "it was because line 7 is a `return`."
  9, "add x, x, 1"                              => "it was because line 7 writes its counter."
  9, "move w, 9"                                => "it was because line 7 writes its limit."
  3, ""                                         => "it had 3."
  9, "sub v, x, 9; bit_or v, v, 1; div v, 9, v" => "it was the divisor of line 9."
  9, "load32 v, out[0, 0]; add h, v, 2; for y, v, h; end" => "it was the limit of the loop at line 9."
  9, "load32 v, out[0, 0]; load8 v, photo[v, 1]" => "line 8 may touch any column of row 1 in source 0, which is 16 by 4. Its span couldn't be worked out."
  9, "load32 v, out[0, 0]; load8 v, out[1, v]"  => "line 8 may touch column 1 of any row in target 0, which is 16 by 4. Its span couldn't be worked out."
}

const guide: [u8] = embed "../LOOPS.md"

// Returns the printed report and the picture.
fn try_plug_in(text: Str) -> (Text, List<u8>) {
  assembly = assembler.assemble(text)
  routine = pixelbox.load(assembly.bytes, max_memory: 0)
  pixels = List.filled_by(400 * 300, at => u8.wrap(at * at / 7))
  photo = Source { bytes: pixels, frame: Frame(400, 300) }
  var canvas = List.filled(400 * 300, u8(0))
  found = routine.profile([photo], edit canvas, [Frame(400, 300)], fuel: 10_000_000)
  (found.report.with_lines(assembly.lines), canvas)
}

test "LOOPS.md has its plug-ins' reports, and the rewrite makes the same picture" {
  text = guide.utf8_lossy()
  parts =
    (try text.cut_text("## Finding a slow loop").1).split_text("```").map(part => copy part.trim())
  [_, slow, _, _, _, slow_report, _, fast, _, fast_report, _] =
    parts else panic("it has five blocks")
  (before, after) = (try_plug_in(slow), try_plug_in(fast))
  expect before.0 == slow_report
  expect after.0 == fast_report
  expect before.1 == after.1
}
