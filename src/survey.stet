// Finds the first instruction that keeps a loop from being simple, for a report.
//
// Loading doesn't find that, since it gives up on a loop at the first thing that's wrong, and
// leaves alone one that has too few passes. A survey translates the loop again, as if its flaws
// weren't there.
part of translation

// A survey makes no plan, so it can go on well past `max_values`. This bounds its memory.
const max_surveyed_values = 64 * max_values

// All the surveys of a run share one allowance, so they take about as long as loading at most.
pub type Surveyor { program: read Program, usage: Usage, allowance: Allowance }

pub fn Surveyor.new(program: Program) -> Surveyor {
  from program

  Surveyor { program, usage: Usage(program), allowance: Allowance(program) }
}

pub fn Surveyor.find_flaw(edit self, number: Size) -> Flaw? {
  var translator = Translator {
    program: @program,
    usage: @usage,
    allowance: @allowance,
    graph: Graph(),
    values_left: max_surveyed_values,
    is_survey: true,
  }

  var unreached: Flaw? = none
  _ = translator.body(number) catch _ { unreached = @plain_flaw(number) }
  flaw = first_flaw(translator.flaw, unreached)
  @allowance = translator.allowance
  flaw
}

// The first flaw that shows without any translating, for a loop that's too large for that.
fn Surveyor.plain_flaw(self, number: Size) -> Flaw? {
  (counted, write) = (@program.loops[number], count_write(@usage, number))

  // Stopping at the write means that no instruction is read for two loops that share a counter.
  for at in counted.body..(write?.instruction else counted.end) {
    kind: FlawKind = match @program.code[at] {
      :jump_unless(_, otherwise) if @program.code[otherwise - 1] == :jump(at) => :while_loop
      :finish(..) => :early_return
      :begin_for(inner) if @is_plainly_long(inner, number) => :long_loop
      else => continue
    }

    return Flaw { instruction: at, kind }
  }

  write
}

// Returns false if the count is computed in the outer loop, since it may then be short.
fn Surveyor.is_plainly_long(self, inner: Size, outer: Size) -> Bool {
  counted = @program.loops[inner]
  if count_write(@usage, inner) is not none { return true }
  if @usage.constant_passes(counted) is some(passes) { return passes > max_unrolled_passes }
  written = @usage.by_loop[outer].writes.registers
  counted.start != counted.limit
    and not written.has(counted.start)
    and not written.has(counted.limit)
}
