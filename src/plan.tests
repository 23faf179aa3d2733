import ../assembler
import ./decoder
import ./usage { Usage }

// Registers a, b, i and n are numbered from 0 to 3.
fn plan_of(body: Str) -> Plan? {
  text = "memory 64\nint a b i n\nfor i, 0, n\n{body.replace(";", "\n")}\nend\nreturn b"
  program = decoder.decode(assembler.assemble(text).bytes, 64)
  plan_loop(program.code, try program.loops.last(), try Usage(program).by_loop.last())
}

// What each pass has to do.
fn work(body: Str) -> Text {
  plan = plan_of(body) else return "not simple"
  plan.steps.map(step => "{step.node}".cut('(').0.trim_prefix(":").replace("_", "")).join(" ")
}

test work {
  ""                                        => ""
  "add i, i, 1"                             => "not simple"
  "sub n, n, 1"                             => "not simple"
  "if true; end"                            => "not simple"
  "for a, 0, 3; end"                        => "not simple"
  "return a"                                => "not simple"
  "mul a, i, 4; add a, a, n; load8 b, memory[a]" => "load"
  "load8 b, memory[a]; add a, 3, a"         => "load"
  "store8 i, memory[i]"                     => "counter store"
  "mul a, i, i; load8 b, memory[a]"         => "counter compute load"
  "load8 b, memory[i]; max a, a, b"         => "load running"
  "add a, a, i"                             => "counter running"
  "store8 a, memory[i]; load8 a, memory[n]" => "carried store load"
  "add a, a, 1; add a, a, 2"                => "carried compute compute"
}

test "a register that the next pass reads is carried to it" {
  plan = try plan_of("move b, a; move a, i")
  expect plan.outcomes == [Outcome { register: 0, slot: 1 }, Outcome { register: 1, slot: 0 }]
  expect plan.carries == [Outcome { register: 0, slot: 1 }]
  expect plan.fuel_per_pass == 3
}
