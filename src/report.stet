// What a profile says of a run: where its fuel went, and why its loops weren't cleared.
part wording

import ./bytecode { Space }

// `outside` is the fuel that was used outside every `for`. The loops come with the most checked and
// stepwise fuel first, and then in the order of their instructions.
pub data Report { fuel_used: Size, outside: Size, loops: List<LoopReport> }

// The `for` at `instruction`. Its fuel is `checked` if it was used with every access checked, and
// in no `for` further in. Otherwise the loop was cleared, along with any inside it, and the fuel is
// `stepwise` if some steps had to go a pass at a time. `tie` is then an instruction that may tie
// one pass to another.
pub data LoopReport {
  instruction: Size,
  checked: Size = 0,
  stepwise: Size = 0,
  fast: Size = 0,
  tie: Size? = none,
  findings: List<Finding> = [],
}

pub fn LoopReport.fuel(self) -> Int { @checked + @stepwise + @fast }

// How many times a reason applied as the loop began. Its details are those of the first time.
pub data Finding { reason: Reason, times: Size }

// Why a loop wasn't wholly cleared. The first that holds of `not_simple`, `rows_left` and
// `too_few_passes` is given before any other.
pub type Reason =
  | not_simple(Flaw)
  // It's a simple loop of rows, and only the first ones were cleared. Holds the inner `for`.
  | rows_left(Size)
  // Holds their number.
  | too_few_passes(Size)
  | may_be_outside(Footprint)
  // Holds the `div` or the `rem`.
  | may_divide_by_zero(Size)
  // Holds an inner `for` that's only short if its limit, such as `x + 4`, doesn't wrap.
  | limit_may_wrap(Size)
  // The passes may use more fuel than is left, if each takes its longest way.
  | fuel_may_not_last
  // A pass makes over 1,024 values.
  | too_many_values
  // Its blocks are over 16 deep.
  | too_deep
  // The routine's allowance for inner blocks ran out as it was loaded.
  | too_much_unrolling
  // One pass may use over 2^29 fuel.
  | pass_too_long
  // A pass has over 32 steps for each instruction of the shortest pass.
  | costly_branches
  // A pass has more steps that may depend on another than the shortest pass has instructions.
  | costly_chain
  // It has too many steps once each cache line that its accesses may fetch counts as many.
  | costly_accesses
  // It has more values to check, or more steps, than the least fuel that all its passes can use.
  | too_little_work
  | fast_loops_off

// Counts one more time that a reason applied. Its details are kept only if it's the first.
pub fn LoopReport.count(edit self, reason: Reason) {
  if @findings.find_where(finding => finding.reason.is_like(reason)) is some(at) {
    @findings[at].times += 1
  } else {
    @findings.push(Finding { reason, times: 1 })
  }
}

// Whether they're the same reason, whatever their details.
fn Reason.is_like(self, other: Reason) -> Bool {
  match self {
    :not_simple(_) => other is :not_simple(_)
    :rows_left(_) => other is :rows_left(_)
    :too_few_passes(_) => other is :too_few_passes(_)
    :may_be_outside(_) => other is :may_be_outside(_)
    :may_divide_by_zero(_) => other is :may_divide_by_zero(_)
    :limit_may_wrap(_) => other is :limit_may_wrap(_)
    else => self == other
  }
}

// An instruction that keeps the loop around it from being simple.
pub data Flaw { instruction: Size, kind: FlawKind }

// A `long_loop` is a `for` that isn't short.
pub type FlawKind = while_loop | early_return | counter_write | limit_write | long_loop

// Returns the one with the lower instruction.
pub fn first_flaw(a: Flaw?, b: Flaw?) -> Flaw? {
  first = a else return b
  if b is some(second) and second.instruction < first.instruction { second } else { first }
}

// The bytes that an instruction may touch, over all the passes of a loop, and the size of their
// space. `columns` or `rows` is none if it couldn't be worked out.
pub data Footprint {
  instruction: Size,
  space: Space,
  width: Size,
  height: Size,
  columns: Interval?,
  rows: Interval?,
}

pub fn Footprint.fits(self) -> Bool {
  (@columns is some(columns) and 0 <= columns.first and columns.last < @width)
    and (@rows is some(rows) and 0 <= rows.first and rows.last < @height)
}

// Adds the bytes of another copy of the instruction.
pub fn Footprint.join(edit self, other: Footprint) {
  @columns = joined(@columns, other.columns)
  @rows = joined(@rows, other.rows)
}

// The numbers from `first` to `last`, including both.
pub data Interval { first: Int, last: Int }

fn joined(one: Interval?, other: Interval?) -> Interval? {
  (a, b) = (try one, try other)
  Interval { first: min(a.first, b.first), last: max(a.last, b.last) }
}
