import ../tests/shorthand
import ./decoder
import ./refinement { refine }
import ./translation { Allowance, translate }
import ./usage { Usage }

fn schedule_of(code: Str) -> Schedule {
  text =
    "source photo; memory 64; param int n; int a b i; bool p; for i, 0, n; {code}; end; return b"
  program = decoder.decode(shorthand.bytecode(text), 64)
  var allowance = Allowance(program)
  body = translate(program, Usage(program), program.loops.size - 1, edit allowance)
  Schedule(refine(body))
}

// What each pass has to do.
fn work(code: Str) -> Text {
  schedule_of(code).steps.map(step => copy "{step.action}".cut('(').0.trim_prefix(":")).join(" ")
}

test work {
  ""                                => ""
  "mul a, i, 4; add a, a, n; load8 b, memory[a]" => "load"
  "load8 b, memory[a]; add a, 3, a" => "load"
  "load8 a, memory[i]"              => ""
  "store8 i, memory[i]"             => "trace store"
  "mul a, i, i; load8 b, memory[a]" => "trace compute load"
  "load32 a, memory[i]; ushr b, a, 8; bit_and b, b, 255; mul b, b, 7; sub b, b, a; add b, b, 1" => "load sum"
  "load8 a, photo[i + 2, 0]; load16 b, photo[i, 0]; add b, b, a" => "load sum"
  "load8 a, photo[i + 4, 0]; load16 b, photo[i, 0]; add b, b, a" => "load load compute"
  "load8 a, photo[i, 0]; store8 a, memory[i + 1]; store8 a, memory[i]" => "load sum store"
  "store8 1, memory[i]; load8 b, memory[i]; store8 2, memory[i + 1]" => "store load store"

  // A count is only tallied if it can't overlap another, and nothing else uses it.
  "load8 a, photo[i, 0]; shl a, a, 1; load16 b, memory[a]; add b, b, 1; store16 b, memory[a]; move b, 0" => "load sum tally"
  "load8 a, photo[i, 0]; load16 b, memory[a]; add b, b, 1; store16 b, memory[a]; move b, 0" => "load load sum store"
  "load8 a, photo[i, 0]; load8 b, memory[a]; add b, b, 1; store8 b, memory[a]" => "load load sum store"
  "load8 a, memory[i]; max b, b, a" => "load running"
  "lt p, i, n; if p; store8 1, memory[i]; end" => "trace select sum load select store spend"
}

test "red and blue are added up together, unless their totals could meet" {
  (weight, expected) = each((1, "sum sum sum"), (254, "sum sum sum"), (255, "sum sum"))
  loads = shorthand.series(4, row => {
    factor = if row == 0 { weight } else { 1 }
    "load8 c, photo[i, {row}]; mul c, c, {factor}; add a, a, c; load8 c, photo[i + 2, {row}]; mul c, c, {factor}; add b, b, c"
  })

  expect work("int c; move a, 0; move b, 0; {loads}; max b, a, b")
    == "load load load load {expected} compute"
}

test "a register that the next pass reads is handed over to it" {
  schedule = schedule_of("move b, a; move a, i")
  [handover] = schedule.handovers else panic("there should be one")
  expect schedule.outcomes[1].slot == handover.slot and schedule.steps[0].out == handover.next
  expect schedule.fuel_per_pass == 3
}

test "registers that only change places make a chain with no steps" {
  schedule = schedule_of("int c; move c, a; move a, b; move b, c")
  expect schedule.handovers.size == 2 and schedule.handing_over == Steps { first: 0, end: 0 }
}

test "a long body needs no more slots than it has values at once" {
  expect schedule_of("load8 b, memory[i];" + "mul b, b, b;".repeat(500)).slot_count == 2
}
