// Finds which registers each loop writes, and which of those matter afterward. A register is *live*
// at a point if some path from there reads it before writing it. Nothing can see one that isn't.
// The end of a run reads every parameter, to give it back.
import ./bytecode { Instruction, Loop, Program, Register, max_registers }

pub type RegisterSet { words: [u64; 4] = [0; 4] }

pub fn RegisterSet.has(self, register: Register) -> Bool {
  (@words[register / 64] >> Int(register % 64)) & 1 == 1
}

fn RegisterSet.add(edit self, register: Register) {
  @words[register / 64] |= u64(1) << Int(register % 64)
}

fn RegisterSet.remove(edit self, register: Register) {
  @words[register / 64] &= ~(u64(1) << Int(register % 64))
}

fn RegisterSet.add_all(edit self, other: RegisterSet) {
  for i in 0..4 { @words[i] |= other.words[i] }
}

pub fn RegisterSet.list(self) -> List<Register> {
  var found = List<Register>()
  for i, word in @words {
    var rest = word
    while rest != 0 {
      found.push(u8(64 * i + rest.trailing_zeros()))
      rest &= rest - 1
    }
  }

  found
}

// `written` is by the loop's body. `live_at_end` is as a pass ends, whether or not another follows.
pub data LoopUsage {
  // The first instruction of the body that writes the counter, and the first that writes the limit.
  counter_write: Size? = none,
  limit_write: Size? = none,
  written: RegisterSet = RegisterSet {},
  live_at_end: RegisterSet = RegisterSet {},
  live_after: RegisterSet = RegisterSet {},
  // The same, without the parameters that are only live because they're given back.
  read_at_end: RegisterSet = RegisterSet {},
  read_after: RegisterSet = RegisterSet {},
}

// `constants` has the value of each register that neither the routine nor its host ever sets.
pub data Usage { constants: [i32?; max_registers], by_loop: List<LoopUsage> }

pub fn Usage.new(program: Program) -> Usage {
  var usage = Usage {
    constants: [none; max_registers],
    by_loop: program.loops.map(_ => LoopUsage {}),
  }

  for register in program.header.parameters.size..max_registers {
    usage.constants[register] = program.header.registers[register]
  }

  for instruction in program.code {
    if register_written(instruction) is some(register) { usage.constants[register] = none }
  }

  for counted in program.loops { usage.constants[counted.counter] = none }

  usage.find_live(program, given_back: RegisterSet {})
  for edit found in usage.by_loop {
    found.read_at_end = found.live_at_end
    found.read_after = found.live_after
  }

  usage.find_live(program, given_back: parameters_of(program))
  usage
}

// How many passes a loop makes, if its start and its limit are constants.
pub fn Usage.constant_passes(self, counted: Loop) -> Int? {
  Int(try @constants[counted.limit]) - (try @constants[counted.start])
}

// The last instruction in a loop's body that writes a register.
pub fn last_write(program: Program, counted: Loop, register: Register) -> Size? {
  counted.body + (try program.code[counted.body..counted.end].find_last_where(instruction => {
    register_written(instruction) == register
      or (instruction is :begin_for(inner) and program.loops[inner].counter == register)
  }))
}

fn register_written(instruction: Instruction) -> Register? {
  match instruction {
    :compute(to, ..) | :move(to, _) | :select(to, ..) | :load(to, _) => to
    :width(to, _) | :height(to, _) => to
    :store(..) | :begin_for(_) | :end_for(_) | :jump(_) | :jump_unless(..) | :finish(..) => none
  }
}

fn parameters_of(program: Program) -> RegisterSet {
  var parameters = RegisterSet {}
  for register in 0..program.header.parameters.size { parameters.add(u8(register)) }
  parameters
}

fn Usage.find_live(edit self, program: Program, given_back: RegisterSet) {
  // The first sweep finds what each loop reads, and the second takes that around its back edge.
  // Blocks nest, so there's no other way back, and two sweeps are enough at any depth.
  var live_at_heads = Map<Size, RegisterSet>()
  for _ in 0..2 { @sweep(program, given_back, edit live_at_heads) }
}

// Goes through the code backward. `live_at_heads` is keyed by where each loop jumps back to.
fn Usage.sweep(
  edit self,
  program: Program,
  given_back: RegisterSet,
  edit live_at_heads: Map<Size, RegisterSet>,
) {
  var live = given_back, written = RegisterSet {}
  var next_writes = [program.code.size; max_registers]

  // For each open block, what's live where its first instruction may jump to.
  var skipped_to = List<RegisterSet>(), written_outside = List<RegisterSet>()
  for at, instruction in reverse program.code {
    if register_written(instruction) is some(register) {
      live.remove(register)
      written.add(register)
      next_writes[register] = at
    }

    match instruction {
      :compute(_, _, left, right) => for register in [left, right] { live.add(register) }
      :move(_, from) => live.add(from)
      :finish(from, _) => {
        live.add(from)
        live.add_all(given_back)
      }
      :select(_, condition, yes, no) => for register in [condition, yes, no] { live.add(register) }
      :load(_, address) => for register in [address.column, address.row] { live.add(register) }
      :store(from, address) => {
        for register in [from, address.column, address.row] { live.add(register) }
      }
      :width(..) | :height(..) => {}
      :end_for(number) => {
        counted = program.loops[number]
        @by_loop[number].live_after = live
        if live_at_heads.get(counted.body) is some(head) { live.add_all(head) }
        for register in [counted.counter, counted.limit] { live.add(register) }
        @by_loop[number].live_at_end = live
        written_outside.push(replace(edit written, RegisterSet {}))
      }
      :begin_for(number) => {
        counted = program.loops[number]
        live_at_heads[counted.body] = live
        if (@constant_passes(counted) else 0) <= 0 { live.add_all(@by_loop[number].live_after) }
        live.add(counted.limit)
        live.remove(counted.counter)
        live.add(counted.start)
        @by_loop[number].written = written
        if written.has(counted.counter) {
          @by_loop[number].counter_write = next_writes[counted.counter]
        }

        if written.has(counted.limit) { @by_loop[number].limit_write = next_writes[counted.limit] }
        written.add(counted.counter)
        next_writes[counted.counter] = at
        written.add_all(written_outside.pop() else panic("a `for` has an `end`"))
      }
      // This is an `else`, which the true branch jumps from.
      :jump(target) if target > at + 1 => swap(edit live, edit skipped_to[skipped_to.size - 1])
      :jump(target) => {
        skipped_to.push(live)
        if target < at and live_at_heads.get(target) is some(head) { live.add_all(head) }
      }
      :jump_unless(condition, target) => {
        live.add_all(skipped_to.pop() else panic("a block has an `end`"))
        live.add(condition)
        if program.code[target - 1] == :jump(at) { live_at_heads[at] = live }
      }
    }
  }
}
