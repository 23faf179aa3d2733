// Checks which reason a loop gets, and which instruction is blamed, where there's a choice.
import ../pixelbox { Reason }
import ./profiles { Setup, not_simple, report_of }

// The reason that the `for` at this instruction got the first time.
fn reason_at(instruction: Size, code: Str, setup: Setup = Setup {}) -> Reason? {
  entry = try report_of(code, setup).loops.first_where(entry => entry.instruction == instruction)
  entry.findings.first()?.reason
}

// The same for a loop of 16 passes at instruction 1. Its limit is `w`, and its body begins at 2.
fn reason_for(body: Str) -> Reason? { reason_at(1, "move w, 16; for x, 0, w; {body}; end") }

fn nested_ifs(depth: Size) -> Text { "if c;".repeat(depth) + "end;".repeat(depth) }

const many_values = "add s, s, x;".repeat(1025)

// Five short loops in each other, which are never reached.
const much_unrolling = "int i j k l m; if c; for i, 0, 16; for j, 0, 16; for k, 0, 16;"
  + "for l, 0, 16; for m, 0, 16; end; end; end; end; end; end"

test "each rule that's applied as a routine loads is a reason of its own" {
  expect reason_for(many_values) == :too_many_values
  expect reason_for(nested_ifs(17)) == :too_deep and reason_for(nested_ifs(16)) is none
  expect reason_for(much_unrolling) == :too_much_unrolling
  expect reason_for(
    "move s, x; lt c, x, 0; if c; {"mul s, s, s;".repeat(200)} end; store8 s, out[x, 0]"
  ) == :costly_branches
  expect reason_for("lt c, x, 0; if c; {"mul s, s, s;".repeat(9)} end") == :costly_chain
}

test "a loop that isn't simple says which instruction is why, and what kind it is" {
  expect reason_for("move s, 1; while c; end") == not_simple(3, :while_loop)
  expect reason_for("if c; return s; end") == not_simple(3, :early_return)
  expect reason_for("move s, 1; add x, x, 1; add x, x, 1") == not_simple(3, :counter_write)
  expect reason_for("sub w, w, 1; add x, x, 1") == not_simple(2, :limit_write)
  expect reason_for("for w, 0, 3; end") == not_simple(2, :limit_write)
  expect reason_for("for y, 0, 17; end; store8 x, out[x, 0]") == not_simple(2, :long_loop)
  expect reason_for("for y, 0, 3; add y, y, 1; end") == not_simple(2, :long_loop)
}
