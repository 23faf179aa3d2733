// Checks the reports of generated routines against what the model saw them do.
import ../pixelbox { Flaw, Footprint, LoopReport, Reason, Report }
import ./cases { Case }
import ./comparison
import ./generator
import ./model { Ending, Model, Visit, loops_around, words_of }
import ./nests
import ./tangles
import ./wild

type Audit { code: List<List<Text>>, around: List<List<Int>>, plain: Model, ending: Ending }

fn audit(case: Case) {
  trace(case.lines.join("\n"))
  var plain = Model { buffers: case.buffers, areas: case.areas, registers: case.arguments }
  ending = plain.run(case.lines, case.fuel)
  seen = Audit { code: case.lines.map(words_of), around: loops_around(case.lines), plain, ending }
  routine = case.routine()
  seen.check(case.call().report(routine))

  checked = case.call().report(routine.without_fast_loops())
  expect checked.loops.all(entry => entry.checked == entry.fuel())
  seen.check(checked)
}

test "a report is true of a routine" (seed: u32) { audit(generator.generate(seed)) }

test "and of a nest" (seed: u32) { audit(nests.generate(seed, 200)) }

test "and of a tangle" (seed: u32) { audit(tangles.generate(seed, 9)) }

test "and of any routine that's well typed" (seed: u32) { audit(wild.generate(seed)) }

test "and of one that has parameters" (seed: u32, choice: u32) {
  case = each(nests.generate(seed, 200), tangles.generate(seed, 9), wild.generate(seed))
  audit(case.with_parameters(choice))
}

fn Audit.check(self, report: Report) {
  trace("{report}")
  expect report.fuel_used == @plain.fuel_of.values().sum()
  expect report.outside == (@plain.fuel_of.get(none) else 0)
  expect report.outside + report.loops.sum(entry => entry.fuel()) == report.fuel_used
  expect report.loops.map(entry => (-entry.checked - entry.stepwise, entry.instruction)).is_sorted()
  for entry in report.loops {
    expect @code[entry.instruction][0] == "for"
    expect entry.fuel() > 0 or not entry.findings.is_empty()
  }

  for at, words in @code {
    if words[0] == "for" { @check_loop(report, at) }
  }
}

fn entry_of(report: Report, at: Int) -> LoopReport {
  report.loops.first_where(entry => entry.instruction == at) else LoopReport { instruction: at }
}

fn is_ever_cleared(entry: LoopReport) -> Bool { entry.stepwise + entry.fast > 0 }

fn Audit.is_in(self, instruction: Int, counted: Int) -> Bool { @around[instruction].has(counted) }

fn Audit.check_loop(self, report: Report, at: Int) {
  entry = entry_of(report, at)
  visits = @plain.visits.filter(visit => visit.instruction == at)
  (own_fuel, times) = (@plain.fuel_of.get(at) else 0, entry.findings.sum(found => found.times))
  expect entry.checked <= own_fuel and times <= visits.size
  expect if entry.tie is some(tie) {
    entry.stepwise > 0 and @is_in(tie, at)
  } else {
    entry.stepwise == 0
  }

  expect Set.of(entry.findings.map(found => kind_of(found.reason))).size == entry.findings.size
  for found in entry.findings { @check_reason(found.reason, at, visits) }

  // Only a loop around it can take any of its fuel.
  if @around[at].any(outer => is_ever_cleared(entry_of(report, outer))) { return }
  inside =
    List.filled_by(@code.size, inner => inner).filter(inner => inner == at or @is_in(inner, at))
  expect inside.sum(inner => entry_of(report, inner).fuel())
    == inside.sum(inner => @plain.fuel_of.get(inner) else 0)

  if not is_ever_cleared(entry) {
    expect entry.checked == own_fuel and times == visits.size
    if entry.findings.first() is some(first) { @check_first(first.reason, visits) }
    if entry.findings.all(found => found.reason is not :not_simple(_)) {
      few = entry.findings.first_where(found => found.reason is :too_few_passes(_))
      expect (few?.times else 0) == visits.count(visit => visit.passes < 8)
    }
  }
}

fn kind_of(reason: Reason) -> Text { "{reason}".cut('(').0 }

// `at` is the loop's `for`.
fn Audit.check_reason(self, reason: Reason, at: Int, visits: [Visit]) {
  match reason {
    :not_simple(flaw) => @check_flaw(flaw, at)
    :rows_left(inner) => {
      expect @is_in(inner, at)
      expect @plain.visits.all(visit => visit.instruction != inner or visit.passes <= 16)
    }
    :too_few_passes(passes) => expect passes < 8 and visits.any(visit => visit.passes == passes)
    :may_be_outside(bytes) => {
      space = @code[bytes.instruction][2]
      area = @plain.areas.get(space) else panic("it's an access")
      expect @is_in(bytes.instruction, at)
        and (bytes.width, bytes.height) == (area.width, area.height)
      expect space == match bytes.space {
        :memory => "memory"
        :source(_) => "photo"
        :target(number) => ["out", "other", "report"][number]
      }

      expect not (bytes.columns is some(columns)
        and bytes.rows is some(rows)
        and 0 <= columns.first <= columns.last < area.width
        and 0 <= rows.first <= rows.last < area.height)
    }
    :may_divide_by_zero(division) =>
      expect @is_in(division, at) and @code[division][0] is "div" | "rem"
    :limit_may_wrap(inner) => expect @is_in(inner, at) and @code[inner][0] == "for"
    else => {}
  }
}

fn Audit.check_flaw(self, flaw: Flaw, at: Int) {
  words = @code[flaw.instruction]
  expect @is_in(flaw.instruction, at)
  expect match flaw.kind {
    :while_loop => words[0] == "while"
    :early_return => words[0] == "return"
    :counter_write => writes(words, @code[at][1])
    :limit_write => writes(words, @code[at][3])
    :long_loop => words[0] == "for"
  }

  // A `while` or a `return` doesn't count in an inner loop of no passes.
  for lower in at + 1..flaw.instruction {
    expect not writes(@code[lower], @code[at][1]) and not writes(@code[lower], @code[at][3])
    expect @code[lower][0] is not ("while" | "return") or @around[lower].last() != at
  }
}

fn writes(words: [Text], register: Str) -> Bool {
  words.get(1) == register
    and words[0] is not ("if" | "while" | "return")
    and not words[0].starts_with("store")
}

// The reason is that of the loop's first visit.
fn Audit.check_first(self, reason: Reason, visits: [Visit]) {
  first = visits[0]
  if reason is :too_few_passes(passes) { expect passes == first.passes }
  if reason is :may_be_outside(bytes) and first.touched.get(bytes.instruction) is some(touched) {
    if bytes.columns is some(span) {
      expect span.first <= touched.left and touched.right <= span.last
    }

    if bytes.rows is some(span) {
      expect span.first <= touched.top and touched.bottom <= span.last
    }
  }

  // An instruction that did fault was to blame, so no higher one is named.
  if visits.size > 1 { return }
  match (reason, @ending) {
    (:may_be_outside(Footprint { instruction, .. }), :outside(faulted, _, _))
        | (:may_divide_by_zero(instruction), :divided_by_zero(faulted)) => {
      expect instruction <= faulted
    }
    else => {}
  }
}

test "the generated routines have each common reason, and some are stepwise" {
  var kinds = Set<Text>()
  for seed in 0..150 {
    for case in [
      generator.generate(u32(seed)),
      nests.generate(u32(seed), 200),
      wild.generate(u32(seed)),
    ] {
      for entry in case.report().loops {
        kinds.extend(entry.findings.map(found => kind_of(found.reason)))
        if entry.stepwise > 0 { kinds.add("stepwise") }
      }
    }
  }

  expect kinds.has_all(Set<Text>.of([
    "not_simple", "rows_left", "too_few_passes", "may_be_outside", "may_divide_by_zero",
    "limit_may_wrap", "fuel_may_not_last", "stepwise",
  ]))
}
