// Prints a report in plain words, for a routine's author.
part of report

Report is Shown {
  fn text(self) -> Text { @with_lines([]) }
}

// Names lines in place of instructions. `lines` is from the routine's `Assembly`.
pub fn Report.with_lines(self, lines: [Size]) -> Text {
  var text =
    "The run used {@fuel_used.with_commas()} fuel, with {@share(@outside)} outside every loop."
  for entry in @loops {
    text += "\n\nThe loop at {name(entry.instruction, lines)} used {@share(entry.fuel())}{entry.kinds()}."
    if entry.tie is some(tie) {
      text += "\n- Some steps go a pass at a time, since {name(tie, lines)} may tie one pass to another."
      text += "\n  Try not to use what an earlier pass left, or start each row afresh in a loop of many rows."
    }

    for Finding { reason, times } in entry.findings {
      text += "\n- {reason.summary()} ({if times == 1 { "once" } else { "{times.with_commas()} times" }})."
      if reason.details(lines) is some(details) {
        text += "\n  {if times == 1 { "That time" } else { "The first time" }}, {details}."
      }

      text += "\n  Try {reason.advice()}."
    }
  }

  text
}

fn name(instruction: Size, lines: [Size]) -> Text {
  if lines.get(instruction) is some(line) { "line {line}" } else { "instruction {instruction}" }
}

fn Report.share(self, fuel: Int) -> Text {
  percent = if fuel == 0 { 0.0 } else { 100.0 * F64(fuel) / F64(@fuel_used) }
  "{fuel.with_commas()} ({percent.to_fixed(1)}%)"
}

fn LoopReport.kinds(self) -> Text {
  used = [(@checked, "checked"), (@stepwise, "stepwise"), (@fast, "fast")].filter_map(
    ((fuel, kind)) => {
      if fuel > 0 { "{fuel.with_commas()} {kind}" } else { none }
    }
  )

  if used.is_empty() { "" } else { ": {used.join(", ")}" }
}

fn Reason.summary(self) -> Text {
  match self {
    :not_simple(_) => "It isn't simple"
    :rows_left(_) => "One check cleared only its first rows"
    :too_few_passes(_) => "It has too few passes"
    :may_be_outside(_) => "An access may be outside its space"
    :may_divide_by_zero(_) => "A divisor may be zero"
    :limit_may_wrap(_) => "A short loop's limit may wrap"
    :fuel_may_not_last => "The fuel may not last"
    :too_many_values => "A pass makes over 1,024 values"
    :too_deep => "Its blocks are over 16 deep"
    :too_much_unrolling => "The routine has too much to unroll"
    :pass_too_long => "A pass may use over 2^29 fuel"
    :costly_branches => "It may skip too much to pay for computing every branch"
    :costly_chain => "It may skip too much to pay for the steps that go a pass at a time"
    :costly_accesses =>
      "It may skip too much to pay for accesses that are spread over so many cache lines"
    :too_little_work => "It may do too little to pay for its check"
    :fast_loops_off => "Fast loops are turned off"
  }
}

fn Reason.details(self, lines: [Size]) -> Text? {
  match self {
    :not_simple(Flaw { instruction, kind }) =>
      "it was because {name(instruction, lines)} {kind.wording()}"
    :rows_left(inner) => "the rest were left to the loop at {name(inner, lines)}"
    :too_few_passes(passes) => "it had {passes}"
    :may_be_outside(bytes) => "{name(bytes.instruction, lines)} may touch {bytes.wording()}"
    :may_divide_by_zero(at) => "it was the divisor of {name(at, lines)}"
    :limit_may_wrap(at) => "it was the limit of the loop at {name(at, lines)}"
    else => none
  }
}

fn Footprint.wording(self) -> Text {
  (columns, rows) = (listed(@columns, "column"), listed(@rows, "row"))
  text = "{columns} of {rows} in {@space}, which is {@width} by {@height}"
  if @columns is none or @rows is none { "{text}. Its span couldn't be worked out" } else { text }
}

fn listed(interval: Interval?, noun: Str) -> Text {
  Interval { first, last } = interval else return "any {noun}"
  if first == last { "{noun} {first}" } else { "{noun}s {first} to {last}" }
}

fn FlawKind.wording(self) -> Text {
  match self {
    :while_loop => "is a `while`"
    :early_return => "is a `return`"
    :counter_write => "writes its counter"
    :limit_write => "writes its limit"
    :long_loop => "is an inner `for` that isn't short"
  }
}

fn Reason.advice(self) -> Text {
  match self {
    :not_simple(flaw) => flaw.kind.advice()
    :rows_left(_) => "looking at what stopped the inner loop"
    :too_few_passes(_) => "making it 8 passes or more, or a constant count inside a longer loop"
    :may_be_outside(_) =>
      "clamping the address with `max` and `min`, since an `if` around it doesn't help"
    :may_divide_by_zero(_) =>
      "raising the divisor to 1 with `max`, since an `if` around it doesn't help"
    :limit_may_wrap(_) => "counting from 0, and adding the start inside that loop"
    :fuel_may_not_last => "asking for enough fuel for every pass to take its longest way"
    :too_many_values | :pass_too_long => "splitting it into loops that each do less"
    :too_deep => "joining conditions with `both`, or choosing with `select`"
    :too_much_unrolling => "having fewer short loops inside each other, here or earlier"
    :too_little_work => "making more passes, or choosing with `select` in place of any `if`"
    :costly_branches | :costly_chain | :costly_accesses =>
      "choosing with `select` in place of `if`, or moving the work that's skipped to its own loop"
    :fast_loops_off => "the routine as `load` returned it"
  }
}

fn FlawKind.advice(self) -> Text {
  match self {
    :while_loop => "a `for` of at most 16 passes, with an `if` inside"
    :early_return => "keeping the answer in a register, and returning it after the loop"
    :counter_write => "working out what you need from the counter, in another register"
    :limit_write => "keeping the limit, and skipping the later passes with an `if`"
    :long_loop => "a constant inner count of at most 16, or many rows that are alike, independent and each cleared"
  }
}
