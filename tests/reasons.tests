// Checks which reason a loop gets, and which instruction is blamed, where there's a choice.
import ../pixelbox { FlawKind, Frame, Interval, Reason }
import ./profiles { Setup, assembled, not_simple, report_of }
import ./shorthand { series }

// The reason that the `for` at this instruction got the first time.
fn reason_at(instruction: Size, code: Str, setup: Setup = Setup {}) -> Reason? {
  entry = try report_of(code, setup).loops.first_where(entry => entry.instruction == instruction)
  entry.findings.first()?.reason
}

// The same for a loop of 16 passes at instruction 1. Its limit is `w`, and its body begins at 2.
fn reason_for(body: Str) -> Reason? { reason_at(1, "move w, 16; for x, 0, w; {body}; end") }

fn nested_ifs(depth: Size) -> Text { "if c;".repeat(depth) + "end;".repeat(depth) }

const many_values = "add s, s, x;".repeat(1025)

// Five short loops in each other, which are never reached.
const much_unrolling = "int i j k l m; if c; for i, 0, 16; for j, 0, 16; for k, 0, 16;"
  + "for l, 0, 16; for m, 0, 16; end; end; end; end; end; end"

test "each rule that's applied as a routine loads is a reason of its own" {
  expect reason_for(many_values) == :too_many_values
  expect reason_for(nested_ifs(17)) == :too_deep and reason_for(nested_ifs(16)) is none
  expect reason_for(much_unrolling) == :too_much_unrolling
  expect reason_for(
    "move s, x; lt c, x, 0; if c; {"mul s, s, s;".repeat(200)} end; store8 s, out[x, 0]"
  ) == :costly_branches
  expect reason_for("lt c, x, 0; if c; {"mul s, s, s;".repeat(9)} end") == :costly_chain
}

test "a loop that isn't simple says which instruction is why, and what kind it is" {
  expect reason_for("move s, 1; while c; end") == not_simple(3, :while_loop)
  expect reason_for("if c; return s; end") == not_simple(3, :early_return)
  expect reason_for("move s, 1; add x, x, 1; add x, x, 1") == not_simple(3, :counter_write)
  expect reason_for("sub w, w, 1; add x, x, 1") == not_simple(2, :limit_write)
  expect reason_for("for w, 0, 3; end") == not_simple(2, :limit_write)
  expect reason_for("for y, 0, 17; end; store8 x, out[x, 0]") == not_simple(2, :long_loop)
  expect reason_for("for y, 0, 3; add y, y, 1; end") == not_simple(2, :long_loop)
}

test "the lowest instruction is named, whatever its kind" {
  expect reason_for("while c; end; add x, x, 1") == not_simple(2, :while_loop)
  expect reason_for("if c; return s; end; sub w, w, 1") == not_simple(3, :early_return)
  expect reason_for("height h, out; for y, 0, h; while c; end; end; add x, x, 1")
    == not_simple(3, :long_loop)
  expect reason_for("for y, 0, 3; while c; end; end") == not_simple(3, :while_loop)

  // The loop at 4 is only too long on the later passes of the one around it.
  expect reason_for("for y, 0, 16; mul h, y, 2; for s, 0, h; end; while c; end; end")
    == not_simple(4, :long_loop)
}

test "not being simple comes before any other rule, however large the loop is" {
  before = each(many_values, nested_ifs(17), "{much_unrolling};")
  (flaw, kind) = each(
    ("while c; end", FlawKind.while_loop),
    ("return s", :early_return),
    ("add x, x, 1", :counter_write),
    ("for y, 0, 17; end", :long_loop),
    ("for y, 0, x; end", :long_loop),
    ("for y, 0, 3; add y, y, 1; end", :long_loop),
  )

  expect reason_for("{before} {flaw}") == not_simple(2 + assembled(before).lines.size, kind)
}

test "a loop whose count is computed is only blamed if it isn't short" {
  short_loop = "add h, x, 4; for y, x, h; end"
  expect reason_for("{many_values} {short_loop}") == :too_many_values
  expect reason_for("{much_unrolling}; {short_loop}") == :too_much_unrolling
  expect reason_for("{many_values} add h, x, 17; for y, x, h; end") == not_simple(1028, :long_loop)
  expect reason_at(0, "for x, 0, 4; {short_loop}; end") == :too_few_passes(4)
  expect reason_at(0, "for x, 0, 4; add h, x, x; for y, x, h; end; end")
    == not_simple(2, :long_loop)
}

test "too few passes comes next, even if fast loops are turned off" {
  setup = Setup { has_fast_loops: each(true, false) }
  expect reason_at(0, "for x, 0, 7; while c; end; end", setup) == not_simple(1, :while_loop)
  expect reason_at(0, "for x, 0, 7; {many_values} end", setup) == :too_few_passes(7)
  expect reason_at(1, "move w, 7; for x, 0, w; store8 1, out[x - 1, 0]; end", setup)
    == :too_few_passes(7)
}

test "the fuel may not last if the longest way through each pass would use it up" {
  code = "for x, 0, 16; lt c, 99, x; if c; add s, s, x; end; end"
  expect report_of(code, Setup { fuel: 49 }).fuel_used == 49
  expect reason_at(0, code, Setup { fuel: 80 }) == :fuel_may_not_last
  expect reason_at(0, code, Setup { fuel: 81 }) is none
}

test "a loop may do too little to be worth its check" {
  body = "lt c, x, 0; if c; {"mul s, s, x; add s, s, x;".repeat(50)} end; store8 s, memory[0]"
  expect reason_at(0, "memory 1; for x, 0, 16; move s, x; {body}; end") == :too_little_work
  expect reason_at(0, "memory 1; for x, 0, 99; move s, x; {body}; end") is none
}

test "a chain may only turn out to be costly once the windows are known" {
  code = "height h, photo; for x, 0, 15; load8 v, out[x, 0]; lt c, x, 0;"
    + "if c; {"mul v, v, v;".repeat(9)} end; sub y, h, 1; store8 v, out[x + 1, y]; end"
  expect reason_at(1, code, Setup { photo: Frame(1, 1) }) == :costly_chain
  expect reason_at(1, code, Setup { photo: Frame(1, 2) }) is none
}

// The reason of a loop that skips `count` loads from column `s` of row `h`, which `address` sets.
fn reason_skipping(count: Size, address: Str) -> Reason? {
  loads = series(count, k => "load8 w, photo[s + {8 * k}, h]; add v, v, w")
  code = "for x, 0, 256; move v, 0; if c; {address}; {loads}; end; store8 v, out[x, 0]; end; move c, true"
  reason_at(0, code, Setup { photo: Frame(17_000, 256), out: Frame(256, 1), fuel: 1 << 30 })
}

test "a loop can only skip a few accesses that jump far" {
  address = each(
    "move h, x",
    "mul s, x, 64",
    "min s, x, 200; mul s, s, 64",
    "mul s, x, 1237; bit_and s, s, 16383",
    "sub s, x, 9; ushr s, s, 18",
    "load8 h, photo[x, 0]",
  )

  expect reason_skipping(20, address) == :costly_accesses and reason_skipping(3, address) is none
}

test "it can skip many that move along a row, or keep to a small table" {
  address = each(
    "mul s, x, 4",
    "sub s, x, 1; max s, s, 0; min s, s, 254; mul s, s, 4",
    "div s, x, 3",
    "load8 s, photo[x, 0]",
  )

  expect reason_skipping(60, address) is none
}

test "any number may jump far if none is skipped" {
  loads = series(90, k => "load8 w, photo[{8 * k}, x]; add v, v, w")
  code = "for x, 0, 256; move v, 0; {loads}; store8 v, out[0, 0]; end"
  expect reason_at(0, code, Setup { photo: Frame(1000, 256) }) is none
}

test "a loop of short rows is simple, so it isn't blamed for its inner loop" {
  code = "for y, 0, 4; for x, 0, 16; load8 v, photo[x, y]; store8 v, out[x, y]; end; end"
  expect reason_at(0, code) is none
  expect reason_at(0, code, Setup { photo: Frame(16, 3) }) == :rows_left(1)
  expect reason_at(0, code, Setup { photo: Frame(16, 1) }) == :too_few_passes(4)
}

test "the lowest division that may be by zero is named" {
  expect reason_for("add v, x, 1; div s, 9, v; rem s, 9, x; div s, 7, x") == :may_divide_by_zero(4)
  expect reason_for("div s, 9, x; div v, 9, x") == :may_divide_by_zero(2)
  expect reason_for("div s, s, x") == :may_divide_by_zero(2)

  // The check meets a fixed divisor first.
  expect reason_for("div s, 9, x; div s, 9, 0") == :may_divide_by_zero(2)
  expect reason_for("div s, 9, w; if c; div s, 9, y; end; div s, 9, x") == :may_divide_by_zero(4)

  // The division at 5 is unrolled before the copy of the one at 4 that's by zero.
  expect reason_for("for y, 0, 2; sub h, y, 1; div s, 9, h; div s, 9, y; end")
    == :may_divide_by_zero(4)

  // Dividing by 1 leaves the result of the division at 5, but isn't to blame for it.
  expect reason_for("move s, 0; for y, 0, 2; div s, s, 1; rem s, 9, x; end")
    == :may_divide_by_zero(5)
}

test "a short loop's limit may wrap" {
  short_loop = "add h, v, 4; for y, v, h; end"
  expect reason_for("load32 v, photo[0, 0]; {short_loop}") == :limit_may_wrap(4)
  expect reason_for("load16 v, photo[0, 0]; {short_loop}") is none
}

fn ends(interval: Interval?) -> Text {
  if interval is some(Interval { first, last }) { "{first}..{last}" } else { "?" }
}

// The instruction, the columns and the rows of the access that's blamed in a loop of 16 passes.
fn blamed(body: Str) -> Text {
  some(:may_be_outside(found)) = reason_for(body) else return "none"
  "{found.instruction}: {ends(found.columns)}, {ends(found.rows)}"
}

test blamed {
  // The columns include the last byte, wherever the constant was added.
  "load32 v, photo[x, 0]"                                   => "2: 0..18, 0..0"
  "add s, x, 5; load16 v, photo[s + 2, 3]"                  => "3: 7..23, 3..3"
  "sub s, x, 5; load8 v, photo[s + 2, 0]"                   => "3: -3..12, 0..0"
  "load8 v, photo[s, 0]; add s, s, 2"                       => "2: 0..30, 0..0"
  "load8 v, photo[0, 0]; store8 1, out[0, v]"               => "3: 0..0, 0..255"
  "load8 v, photo[x + 2147483647, 0]"                       => "2: 2147483647..2147483662, 0..0"

  // Of accesses that are joined, only one that's outside is blamed.
  "load8 v, photo[x, 0]; load8 s, photo[x + 1, 0]"          => "3: 1..16, 0..0"
  "load8 v, photo[x + 2, 0]; load8 s, photo[x + 1, 0]"      => "2: 2..17, 0..0"
  "load8 v, photo[x, 0]; sub h, x, 1; load8 s, photo[h, 0]" => "4: -1..14, 0..0"
  "load8 v, photo[x, 0]; load8 s, photo[x - 1, 0]"          => "3: -1..14, 0..0"
  "store8 1, out[x, 0]; store8 2, out[x + 1, 0]"            => "3: 1..16, 0..0"
  "store8 1, out[x, 0]; store8 2, out[x - 1, 0]"            => "3: -1..14, 0..0"
  "store8 1, out[x + 1, 0]; store8 2, out[x, 0]"            => "2: 1..16, 0..0"
  "lt c, x, 3; if c; store8 1, out[x, 0]; store8 2, out[x + 1, 0]; end" => "5: 1..16, 0..0"

  // A count's load comes before its store.
  "load8 s, photo[x, 0]; load8 v, out[s, 0]; add v, v, 1; store8 v, out[s, 0]" => "3: 0..255, 0..0"

  // Every pass of a short loop counts, and the lowest instruction needn't be the first to stray.
  "for y, 0, 5; load8 v, photo[x, y]; end"                  => "3: 0..15, 0..4"
  "for y, 0, 5; load8 v, photo[x, y]; store8 v, out[x + 1, 0]; end" => "3: 0..15, 0..4"

  // A column that's measured fits, though arithmetic on spans can't tell.
  "float f; to_float f, x; to_int s, f; load8 v, photo[s, 0]; store8 v, out[x, 4]" => "5: 0..15, 4..4"
  "float f; to_float f, x; fmul f, f, 1.5; to_int s, f; load8 v, photo[s, 0]" => "5: 0..22, 0..0"

  // Nothing is known of a word from the photo, or of a sum that may wrap.
  "load32 s, photo[0, 0]; load8 v, photo[s, 1]"             => "3: ?, 1..1"
  "load32 s, photo[0, 0]; load8 v, photo[x, s]"             => "3: 0..15, ?"
  "add s, x, 0x7ffffff8; load8 v, photo[s, 0]"              => "3: ?, 0..0"
}

test "a long loop is measured to its end, though its check gives up early" {
  code = "float f; for x, 0, 200000; to_float f, x; to_int s, f; store8 1, out[s, 0]; end"
  setup = Setup { fuel: 1 << 40 }
  expect reason_at(0, code, setup) is some(:may_be_outside(found))
    and ends(found.columns) == "0..199999"
}

test "each of a loop's reasons is given once, with the details of its first time" {
  report =
    report_of("for y, 0, 20; for x, 0, y; lt c, x, 16; if c; store8 1, out[x, 0]; end; end; end")
  expect report.loops[0].findings is [few, outside]
    and (few.reason, few.times, outside.times) == (:too_few_passes(1), 7, 3)
    and outside.reason is :may_be_outside(found)
    and ends(found.columns) == "0..16"
}

// The instruction that's named in a stepwise loop of 14 passes, whose body begins at 1.
fn tie(body: Str) -> Size? { report_of("for x, 0, 14; {body}; end").loops[0].tie }

test tie {
  // Passes that are apart have none, and nor does a total.
  "load8 v, out[x, 0]; add s, s, v; store8 s, out[x, 0]"                 => none

  // A register is named by its last write.
  "store8 s, out[x, 0]; mul s, s, 3; add s, s, x; move v, s"             => 3
  "store8 y, out[x, 0]; for y, x, x; end"                                => 2

  // An access that collides with no other pass isn't named, though it's lower.
  "load8 s, photo[x, 0]; store8 s, out[x, 1]; load8 v, out[x, 0]; store8 v, out[x + 1, 0]" => 3
  "load8 v, out[x + 1, 0]; store8 1, out[x, 0]; store8 2, out[x + 1, 0]" => none
  "store8 1, out[x, 0]; store8 2, out[x + 1, 0]; load8 v, out[x + 2, 0]; store8 v, out[x, 1]" => 3
  "move s, x; lt c, x, 3; if c; store8 s, out[0, 0]; end"                => 4
}

test "a store is named if there were too many pairs of accesses to compare" {
  stores = series(30, row => "store8 x, out[x, {row}]")
  report = report_of("for x, 0, 8; move v, x; {stores}; end", Setup { out: Frame(8, 30) })
  expect report.loops[0].stepwise == 256 and report.loops[0].tie == 2
}
