// Turns the body of a simple counted loop into a graph.
//
// A loop is simple if it writes neither its counter nor its limit, and the only blocks in its body
// are short loops and `if`s. It can't have a `return`. The loops are unrolled, and both branches of
// an `if` are computed, so their accesses have to be allowed whichever is taken.
part survey

import ./bytecode { Address, Loop, Program, Register, max_registers }
import ./graph { Graph, Id, Node, Place }
import ./report { Flaw, FlawKind, Reason, first_flaw }
import ./usage { LoopUsage, RegisterSet, Usage }

// A loop that makes more values than this in a pass isn't simple. That bounds its scratch space.
const max_values = 1024

// With fewer passes than this, working out a loop's span takes longer than checking each access.
pub const min_passes = 8

fn is_too_short(usage: Usage, counted: Loop) -> Bool {
  usage.constant_passes(counted) is some(passes) and passes < min_passes
}

// A short loop makes a known number of passes, and no more than this.
const max_unrolled_passes = 16

// A pass's fuel is worked out in a register's arithmetic, and this keeps it from wrapping.
const max_fuel = 1 << 29

// How deep the blocks in a simple loop may go.
const max_depth = 16

// How many more instructions may be translated inside inner blocks, for the whole routine. Those
// are translated many times over, so without this a small routine could take hours to load.
pub type Allowance { instructions: Size }

pub fn Allowance.new(program: Program) -> Allowance {
  Allowance { instructions: 65_536 + 2 * program.code.size }
}

fn Allowance.spend(edit self, instructions: Size) fails Reason {
  @instructions = Size.of(@instructions - instructions) else fail :too_much_unrolling
}

// A live register that a loop writes, with its value as the loop begins and as each pass ends.
pub data Carry { register: Register, first: Id, last: Id }

// What a loop of rows adds to the simple loop inside it, which goes from `start` to `limit`.
// `inner` is that loop's `for`, and `fuel` is what a row uses, apart from its passes.
pub data Rows {
  inner: Size,
  start: Id,
  limit: Id,
  carries: List<Carry>,
  fuel: Id,
  // Whether the last row has to run on its own, to set parameters that aren't among the carries.
  leaves_last: Bool,
}

// An instruction that a report may have to blame, and a node that does its work. There's one of
// these for each time that it's unrolled. If the node joins several accesses, `offset` is where
// this one's bytes begin among them.
pub data Origin { instruction: u32, node: Id, offset: u8 = 0 }

// `fuel` is what a pass uses.
pub data Body {
  graph: Graph,
  carries: List<Carry>,
  fuel: Id,
  rows: Rows?,
  has_if: Bool,
  origins: List<Origin>,
}

// The lowest instruction of each node that has an origin.
pub fn Body.instructions(self) -> Map<Id, u32> {
  var lowest = Map<Id, u32>()
  for Origin { instruction, node, offset: _ } in @origins {
    lowest[node] = min(instruction, lowest.get(node) else instruction)
  }

  lowest
}

// Fails with the first reason that it meets, if the loop can never be cleared as a simple one.
pub fn translate(program: Program, usage: Usage, number: Size, edit allowance: Allowance) -> Body
    fails Reason {
  var translator = Translator { program, usage, allowance, graph: Graph() }
  body = translator.body(number) catch reason {
    allowance = translator.allowance
    fail reason
  }

  allowance = translator.allowance
  body
}

// Translates a loop of rows. Its body has a simple loop, which the host's arguments and windows
// give a count, and it stores nothing outside that. No register that the inner loop writes may be
// read after it.
pub fn translate_rows(
  program: Program,
  usage: Usage,
  number: Size,
  edit allowance: Allowance,
) -> Body? {
  var translator = Translator { program, usage, allowance, graph: Graph() }
  body: Body? = translator.rows(number) catch _ { none }
  allowance = translator.allowance
  body
}

type NotRows {}

type Translator {
  program: read Program,
  usage: read Usage,
  allowance: Allowance,
  graph: Graph,
  // Each register's value at this point, or none if it's still as the loop found it.
  registers: [Id?; max_registers] = [none; max_registers],
  // Whether this point is reached, or none outside any `if`.
  guard: Id? = none,
  // Whether this point is in a loop of rows, before the inner loop.
  starts_row: Bool = false,
  values_left: Size = max_values,
  has_if: Bool = false,
  origins: List<Origin> = [],
  // A survey skips each flaw, and keeps the one with the lowest instruction.
  is_survey: Bool = false,
  flaw: Flaw? = none,
}

fn Translator.body(edit self, number: Size) -> Body fails Reason {
  (carries, fuel) = @columns(number, 0, @usage.by_loop[number].live_after_pass())
  @finish(carries, fuel, none)
}

fn Translator.finish(edit self, take carries: List<Carry>, fuel: Id, take rows: Rows?) -> Body {
  (graph, origins) = (replace(edit @graph, Graph()), replace(edit @origins, []))
  Body { graph, carries, fuel, rows, has_if: @has_if, origins }
}

// Returns the loop's carries, and the fuel of a pass.
fn Translator.columns(edit self, number: Size, depth: Size, kept: RegisterSet) -> (List<Carry>, Id)
    fails Reason {
  counted = @program.loops[number]
  var carries = @begin_loop(number, :column, kept)
  fuel = @block(counted.body, counted.end + 1, depth)
  for edit carry in carries { carry.last = @read(carry.register) }
  (carries, fuel)
}

fn Translator.rows(edit self, number: Size) -> Body fails NotRows | Reason {
  (outer, outer_usage) = (@program.loops[number], @usage.by_loop[number])
  inner_number = @long_loop_in(outer) else fail NotRows {}
  (inner, inner_usage) = (@program.loops[inner_number], @usage.by_loop[inner_number])
  read_after = inner_usage.read_later.after_loop
  if inner_usage.writes.registers.list().any(register => read_after.has(register)) {
    fail NotRows {}
  }

  var row_carries = @begin_loop(number, :row, outer_usage.read_later.after_pass)
  @starts_row = true
  before = @block_without_stores(outer.body, inner.body - 1)
  @starts_row = false
  (start, limit) = (@read(inner.start), @read(inner.limit))
  if inner.counter == inner.limit or [start, limit].any(id => @graph.scope(id) is not :fixed) {
    fail NotRows {}
  }

  // Such a row would never be cleared, but it can be unrolled into the loop around it.
  length = @passes_between(start, limit)
  if length is some(passes) and passes < min_passes { fail NotRows {} }

  (carries, fuel) = @columns(inner_number, 1, inner_usage.read_later.after_pass)
  @registers[inner.counter] = limit
  after = @block_without_stores(inner.end + 1, outer.end + 1)
  for edit carry in row_carries { carry.last = @read(carry.register) }

  // A parameter that's only given back is set like a carry, if its last value can be foreseen.
  // Otherwise the last row has to run on its own, to set it.
  given_back = @last_values_given_back(outer_usage)
  unforeseen = given_back.filter(carry => @graph.shape(carry.last) is :varying)
  row_carries.extend(given_back.filter(carry => @graph.shape(carry.last) is not :varying))
  leaves_last = not unforeseen.is_empty()

  // Short rows are better unrolled, which clears the last one too.
  is_short = length is some(passes) and passes <= max_unrolled_passes
  if leaves_last and (is_short or @row_may_skip(unforeseen, outer_usage)) { fail NotRows {} }

  // The inner `for` itself uses one unit.
  row_fuel = @add_fuel(@add_fuel(before, after), @graph.constant(1))
  rows = Rows {
    inner: inner.instruction(),
    start,
    limit,
    carries: row_carries,
    fuel: row_fuel,
    leaves_last,
  }

  @finish(carries, fuel, rows)
}

// Returns the value that a row leaves in each parameter which it writes, and nothing then reads.
fn Translator.last_values_given_back(edit self, usage: LoopUsage) -> List<Carry> {
  usage.only_given_back.list()
    .filter(register => usage.writes.registers.has(register))
    .map(register => {
      last = @read(register)
      Carry { register, first: last, last }
    })
}

// Whether a row may skip its write to one of these parameters, so that the last can't be relied on.
fn Translator.row_may_skip(self, parameters: [Carry], usage: LoopUsage) -> Bool {
  // These weren't carried, so where an `if` skips a write, the graph chooses the register's input.
  var may_be_skipped = List<Bool>()
  for value in @graph.values {
    may_be_skipped.push(match value.node {
      :input(register) => usage.writes.registers.has(register)
      :select(_, yes, no) => may_be_skipped[yes] or may_be_skipped[no]
      else => false
    })
  }

  parameters.any(parameter => may_be_skipped[parameter.last])
}

// Finds the first loop that's directly in this one's body, and may be long enough to clear.
fn Translator.long_loop_in(self, outer: Loop) -> Size? {
  var at = outer.body
  while at < outer.end {
    match @program.code[at] {
      :begin_for(number) => {
        if not is_too_short(@usage, @program.loops[number]) { return number }
        at = @program.loops[number].end + 1
      }
      // The true branch ends with a jump past any other.
      :jump_unless(_, otherwise) => {
        at = if @program.code[otherwise - 1] is :jump(after) {
          max(after, otherwise)
        } else {
          otherwise
        }
      }
      else => at += 1
    }
  }

  none
}

fn Translator.block_without_stores(edit self, first: Size, end: Size) -> Id fails NotRows | Reason {
  known = @graph.values.size
  fuel = @block(first, end, 1)
  if @graph.values[known..].any(value => value.node is :store(..) | :store_if(..)) {
    fail NotRows {}
  }

  fuel
}

fn Translator.read(edit self, register: Register) -> Id {
  @registers[register] else @unchanged(register)
}

fn Translator.unchanged(edit self, register: Register) -> Id {
  @graph.add(
    if @usage.constants[register] is some(number) { :constant(number) } else { :input(register) }
  )
}

// The first instruction in a loop's body that writes its counter or its limit.
fn count_write(usage: Usage, number: Size) -> Flaw? {
  first_flaw(
    usage.by_loop[number].writes.counter.map(at => Flaw { instruction: at, kind: :counter_write }),
    usage.by_loop[number].writes.limit.map(at => Flaw { instruction: at, kind: :limit_write }),
  )
}

fn Translator.object(edit self, instruction: Size, kind: FlawKind) fails Reason {
  flaw = Flaw { instruction, kind }
  if not @is_survey { fail :not_simple(flaw) }
  @flaw = first_flaw(@flaw, flaw)
}

// Sets the registers as they are when any pass begins, which is a `:column` or a `:row`. Returns a
// carry for each `kept` register that the loop writes, whose `last` is left to the caller.
fn Translator.begin_loop(edit self, number: Size, pass: Node, kept: RegisterSet) -> List<Carry>
    fails Reason {
  counted = @program.loops[number]
  usage = @usage.by_loop[number]
  if count_write(@usage, number) is some(write) { @object(write.instruction, write.kind) }
  written = usage.writes.registers.list()
  if @program.code[counted.body..counted.end].any(
    inner => inner is :begin_for(_) | :jump_unless(..)
  ) {
    @allowance.spend(written.size)
  }

  @registers[counted.counter] = @graph.compute(:add, @read(counted.start), @graph.add(pass))

  var carries = List<Carry>()
  for register in written {
    if kept.has(register) {
      first = @read(register)
      carries.push(Carry { register, first, last: first })
      @registers[register] =
        @graph.add(if pass is :row { :row_carried(register) } else { :carried(register) })
    }
  }

  carries
}

// Translates the instructions from `first` up to `end`, and returns the fuel that they use. The
// last one may be the `else` or the `end` of their block.
// allow(may-not-terminate): it stops at `max_depth`
fn Translator.block(edit self, first: Size, end: Size, depth: Size) -> Id fails Reason {
  if depth > max_depth { fail :too_deep }
  var at = first, count = 0, inner_fuel = @graph.constant(0)
  while at < end {
    if depth > 0 { @allowance.spend(1) }
    count += 1
    match @program.code[at] {
      :begin_for(number) => {
        inner_fuel = @add_fuel(inner_fuel, @unroll(number, depth + 1))
        at = @program.loops[number].end
      }
      :jump_unless(condition, otherwise) => {
        // The true branch ends with a jump past the whole `if`, and a `while` with one back.
        :jump(after) = @program.code[otherwise - 1] else panic("a block ends with a jump")
        if after <= at {
          @object(at, :while_loop)
          at = otherwise - 1
        } else {
          used = @branch(@read(condition), at + 1, otherwise, after, depth + 1)
          inner_fuel = @add_fuel(inner_fuel, used)
          at = after - 1
        }
      }
      :finish(..) => @object(at, :early_return)
      :end_for(_) | :jump(_) => {}
      else => @instruction(at)
    }

    at += 1
  }

  @add_fuel(inner_fuel, @graph.constant(i32.of(count) else fail :pass_too_long))
}

fn Translator.add_fuel(edit self, fuel: Id, more: Id) -> Id fails Reason {
  if Int(@graph.span(fuel).high) + @graph.span(more).high > max_fuel { fail :pass_too_long }
  @graph.compute(:add, fuel, more)
}

// Translates both branches of an `if`, and returns the fuel that's used by the one that's taken.
fn Translator.branch(
  edit self,
  condition: Id,
  first: Size,
  otherwise: Size,
  end: Size,
  depth: Size,
) -> Id fails Reason {
  @has_if = true
  (outer, before) = (@guard, @registers)
  @guard = @also(outer, condition)
  yes_fuel = @block(first, otherwise, depth)
  after_yes = replace(edit @registers, before)
  @guard = @also(outer, @graph.compute(:negate, condition, condition))
  no_fuel = @block(otherwise, end, depth)
  @guard = outer

  for register in 0..max_registers {
    if after_yes[register] != @registers[register] {
      yes = after_yes[register] else @unchanged(u8(register))
      @registers[register] = @make(:select(condition, yes, @read(u8(register))))
    }
  }

  @make(:select(condition, yes_fuel, no_fuel))
}

fn Translator.also(edit self, guard: Id?, condition: Id) -> Id {
  if guard is some(outer) { @graph.compute(:both, outer, condition) } else { condition }
}

// Translates every pass of a short loop, and returns the fuel that they use.
fn Translator.unroll(edit self, number: Size, depth: Size) -> Id fails Reason {
  counted = @program.loops[number]
  start = @read(counted.start)
  @registers[counted.counter] = start
  passes = @short_count(number, start) else {
    @object(counted.instruction(), :long_loop)
    return @graph.constant(0)
  }

  // A loop from `x` to `x + 3` only makes three passes if that sum doesn't wrap.
  if @graph.constant_of(start) is none {
    _ = @make_for(counted.instruction(), :at_most(start, i32(i32.max_value() - passes)))
  }

  var fuel = @graph.constant(0)
  for pass in 1..=passes {
    fuel = @add_fuel(fuel, @block(counted.body, counted.end + 1, depth))
    @registers[counted.counter] = @graph.compute_by(:add, start, i32(pass))
  }

  fuel
}

// How many passes a loop makes, if it's short.
fn Translator.short_count(edit self, number: Size, start: Id) -> Size? {
  passes = try @passes_between(start, @read(@program.loops[number].limit))
  if passes <= max_unrolled_passes and count_write(@usage, number) is none { passes } else { none }
}

fn Translator.passes_between(self, start: Id, limit: Id) -> Size? {
  if @graph.constant_of(start) is some(low) and @graph.constant_of(limit) is some(high) {
    return max(Int(high) - low, 0)
  }

  ((start_base, low), (limit_base, high)) = (@graph.split(start), @graph.split(limit))
  if start_base == limit_base { Size.of(high -% low) } else { none }
}

fn Translator.instruction(edit self, at: Size) fails Reason {
  match @program.code[at] {
    :compute(to, operation, left, right) => {
      @registers[to] = @make_for(at, :compute(operation, @read(left), @read(right)))
    }
    :move(to, from) => @registers[to] = @read(from)
    :select(to, condition, yes, no) => {
      @registers[to] = @make(:select(@read(condition), @read(yes), @read(no)))
    }
    :load(to, address) => @registers[to] = @make_for(at, :load(@place(address)))
    :store(from, address) => {
      (value, place) = (@read(from), @place(address))
      _ = @make_for(
        at,
        if @guard is some(guard) { :store_if(guard, value, place) } else { :store(value, place) },
      )
    }
    :width(to, space) => @registers[to] = @make(:width(space))
    :height(to, space) => @registers[to] = @make(:height(space))
    :begin_for(_) | :end_for(_) | :jump(_) | :jump_unless(..) | :finish(..) =>
      panic("`block` takes these")
  }
}

fn Translator.make(edit self, node: Node) -> Id fails Reason {
  @values_left = Size.of(@values_left - 1) else fail :too_many_values
  @graph.add(node)
}

// The same, and notes the instruction if it could fault.
fn Translator.make_for(edit self, instruction: Size, node: Node) -> Id fails Reason {
  id = @make(node)
  if @graph.keeps_check(id, node) {
    @origins.push(Origin { instruction: u32(instruction), node: id })
  }

  id
}

fn Translator.place(edit self, address: Address) -> Place {
  Place {
    space: address.space,
    column: @read(address.column),
    offset: address.offset,
    row: @read(address.row),
    size: u8(address.unit.size),
    starts_row: @starts_row,
  }
}
