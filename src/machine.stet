// Runs a program an instruction at a time, with every access checked, apart from the loops that are
// cleared as they begin.
import ./bytecode { Address, Program, Registers, Space }
import ./clearance { Forecast }
import ./fast_loops { FastLoops, LoopCounts, Plans, Progress }
import ./operation { Value, choose }
import ./spaces { Spaces }
import ./window { spares }

must only panic explicitly

// `value` is none if the routine ran past its last instruction. `parameters` has what each one held
// as the run ended, in the order of the arguments.
pub data Output { value: Value?, parameters: List<Value>, fuel_used: Size, loops: LoopCounts }

// The instruction that faulted has changed nothing, and all those before it have taken effect.
pub data Fault { instruction: Size, cause: Cause }

pub type Cause = bad_load(Access) | bad_store(Access) | division_by_zero | out_of_fuel

// The bytes that an instruction asked for. The column includes the address's offset.
pub data Access { space: Space, column: Int, row: Int, size: Size }

Access is Shown {
  fn text(self) -> Text {
    "{@size.with_noun("byte", "bytes")} at column {@column} of row {@row}, outside {@space}"
  }
}

Fault is Shown {
  fn text(self) -> Text {
    match @cause {
      :bad_load(access) => "instruction {@instruction} tried to load {access}"
      :bad_store(access) => "instruction {@instruction} tried to store {access}"
      :division_by_zero => "instruction {@instruction} divided by zero"
      :out_of_fuel => "the fuel ran out before instruction {@instruction}"
    }
  }
}

// Is told what a run does, as it goes.
pub trait Watcher {
  // Checked code has executed an instruction, with no fault.
  note_instruction(edit self, at: Size)

  // A `for` has begun with passes to make, and any that could be cleared have been run.
  note_loop(edit self, attempt: Attempt)
}

// `number` is a position in the program's `loops`. The rest is as it is after what was `done`.
pub data Attempt {
  number: Size,
  passes: Size,
  done: Progress,
  registers: read Registers,
  spaces: read Spaces,
  forecast: read Forecast,
}

// The watcher of a plain run, which is built into no code at all.
pub data Nobody {}

pub Nobody is Watcher {
  fn note_instruction(edit self, _at: Size) {}
  fn note_loop(edit self, _attempt: Attempt) {}
}

pub fn execute(
  program: Program,
  plans: Plans,
  edit registers: Registers,
  edit spaces: Spaces,
  edit canvas: [u8],
  fuel: Size,
  edit watcher: any Watcher,
) -> Output fails Fault {
  from constants
  proved require spaces.suits(program.header, canvas.size), plans.by_loop.size == program.loops.size
  claim spares((old spaces).targets, old canvas, canvas)
  claim if succeeds { program.header.accepts(result.parameters) }

  code = program.code[..]
  var next: Size = 0, fuel_left: Size = fuel
  var fast = FastLoops(plans), value: Value? = none
  spec var executed = 0
  while next < code.size {
    // Each instruction and each fast loop spares the bytes outside the targets.
    invariant spaces.targets == (old spaces).targets and spares(spaces.targets, old canvas, canvas)

    // However it jumps, a routine executes no more instructions than it has fuel for.
    invariant executed + fuel_left <= fuel

    at = next
    if fuel_left == 0 { fail Fault { instruction: at, cause: :out_of_fuel } }
    fuel_left -= 1
    next += 1
    spec executed += 1
    match code[at] {
      :compute(to, operation, left, right) => {
        if operation.divides() and registers[right] == 0 {
          fail Fault { instruction: at, cause: :division_by_zero }
        }

        registers[to] = operation.apply(registers[left], registers[right])
      }
      :move(to, from) => registers[to] = registers[from]
      :select(to, condition, yes, no) => {
        registers[to] = choose(registers[condition], registers[yes], registers[no])
      }
      :load(to, address) => {
        registers[to] = spaces.load(canvas, address, registers)
          else fail Fault { instruction: at, cause: :bad_load(access(address, registers)) }
      }
      :store(from, address) => if not spaces.store(
        edit canvas,
        address,
        registers,
        registers[from],
      ) {
        fail Fault { instruction: at, cause: :bad_store(access(address, registers)) }
      }
      :width(to, space) => registers[to] = i32(spaces.frame(space).width)
      :height(to, space) => registers[to] = i32(spaces.frame(space).height)
      :begin_for(number) => {
        counted = program.loops[number]
        first = registers[counted.start]
        registers[counted.counter] = first
        passes = Int(registers[counted.limit]) - first
        if passes <= 0 {
          next = counted.end + 1
        } else if not plans.by_loop[number].is_empty() {
          done = fast.enter(
            plans.by_loop[number],
            passes,
            fuel_left,
            edit registers,
            edit spaces,
            edit canvas,
          )
          registers[counted.counter] = i32(first + done.passes)
          fuel_left = Size.of(fuel_left - done.fuel) else panic("a cleared loop's fuel lasts")
          if done.passes == passes { next = counted.end + 1 }
          watcher.note_loop(Attempt {
            number,
            passes,
            done,
            registers,
            spaces,
            forecast: fast.forecast,
          })
        } else {
          fast.counts.checked += 1
          watcher.note_loop(Attempt {
            number,
            passes,
            done: Progress {},
            registers,
            spaces,
            forecast: fast.forecast,
          })
        }
      }
      :end_for(number) => {
        counted = program.loops[number]
        registers[counted.counter] = registers[counted.counter] +% 1
        if registers[counted.counter] < registers[counted.limit] { next = counted.body }
      }
      :jump(target) => next = target
      :jump_unless(condition, target) => if registers[condition] == 0 { next = target }
      :finish(from, kind) => {
        value = Value.of(kind, registers[from])
        watcher.note_instruction(at)
        break
      }
    }

    watcher.note_instruction(at)
  }

  kinds = program.header.parameters
  parameters =
    List.filled_by(kinds.size, register => Value.of(kinds[register], registers[register]))
  Output { value, parameters, fuel_used: fuel - fuel_left, loops: fast.counts }
}

fn access(address: Address, registers: Registers) -> Access {
  Access {
    space: address.space,
    column: Int(registers[address.column]) + address.offset,
    row: registers[address.row],
    size: address.unit.size,
  }
}
