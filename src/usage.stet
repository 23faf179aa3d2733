// Finds which registers each loop writes, and which of those matter afterward. A register is *live*
// at a point if some path from there uses its value before writing it. Nothing can see one that
// isn't. There are two such uses: an instruction reads it, or it's a parameter that the end of the
// run gives back.
import ./bytecode { Instruction, Loop, Program, Register, max_registers }

pub type RegisterSet { words: [u64; 4] = [0; 4] }

pub fn RegisterSet.has(self, register: Register) -> Bool {
  (@words[register / 64] >> Int(register % 64)) & 1 == 1
}

fn RegisterSet.add(edit self, register: Register) {
  @words[register / 64] |= u64(1) << Int(register % 64)
}

fn RegisterSet.remove(edit self, register: Register) {
  @words[register / 64] &= ~(u64(1) << Int(register % 64))
}

fn RegisterSet.add_all(edit self, other: RegisterSet) {
  for i in 0..4 { @words[i] |= other.words[i] }
}

fn RegisterSet.without(self, other: RegisterSet) -> RegisterSet {
  var rest = self
  for i in 0..4 { rest.words[i] &= ~other.words[i] }
  rest
}

pub fn RegisterSet.list(self) -> List<Register> {
  var found = List<Register>()
  for i, word in @words {
    var rest = word
    while rest != 0 {
      found.push(u8(64 * i + rest.trailing_zeros()))
      rest &= rest - 1
    }
  }

  found
}

pub data LoopUsage {
  writes: Writes,
  // The registers that an instruction may read later.
  read_later: Live,
  // The parameters that are live as a pass ends only because the run gives them back.
  only_given_back: RegisterSet,
}

// The registers that are live as a pass ends, for either reason.
pub fn LoopUsage.live_after_pass(self) -> RegisterSet {
  var live = @read_later.after_pass
  live.add_all(@only_given_back)
  live
}

// The registers that a loop's body writes, and its first instructions that write the counter and
// the limit.
pub data Writes {
  registers: RegisterSet = RegisterSet {},
  counter: Size? = none,
  limit: Size? = none,
}

// `after_pass` is as a pass of a loop ends, whether or not another follows.
pub data Live { after_pass: RegisterSet = RegisterSet {}, after_loop: RegisterSet = RegisterSet {} }

// `constants` has the value of each register that neither the routine nor its host ever sets.
pub data Usage { constants: [i32?; max_registers], by_loop: List<LoopUsage> }

pub fn Usage.new(program: Program) -> Usage {
  var usage = Usage { constants: [none; max_registers], by_loop: [] }
  for register in program.header.parameters.size..max_registers {
    usage.constants[register] = program.header.registers[register]
  }

  for instruction in program.code {
    if register_written(instruction) is some(register) { usage.constants[register] = none }
  }

  for counted in program.loops { usage.constants[counted.counter] = none }

  writes = find_writes(program)
  read_later = usage.find_live(program, given_back: RegisterSet {})
  live = usage.find_live(program, given_back: parameters_of(program))
  usage.by_loop = List.filled_by(program.loops.size, number => LoopUsage {
    writes: writes[number],
    read_later: read_later[number],
    only_given_back: live[number].after_pass.without(read_later[number].after_pass),
  })

  usage
}

// How many passes a loop makes, if its start and its limit are constants.
pub fn Usage.constant_passes(self, counted: Loop) -> Int? {
  Int(try @constants[counted.limit]) - (try @constants[counted.start])
}

// The last instruction in a loop's body that writes a register.
pub fn last_write(program: Program, counted: Loop, register: Register) -> Size? {
  counted.body + (try program.code[counted.body..counted.end].find_last_where(instruction => {
    register_written(instruction) == register
      or (instruction is :begin_for(inner) and program.loops[inner].counter == register)
  }))
}

fn register_written(instruction: Instruction) -> Register? {
  match instruction {
    :compute(to, ..) | :move(to, _) | :select(to, ..) | :load(to, _) => to
    :width(to, _) | :height(to, _) => to
    :store(..) | :begin_for(_) | :end_for(_) | :jump(_) | :jump_unless(..) | :finish(..) => none
  }
}

fn parameters_of(program: Program) -> RegisterSet {
  var parameters = RegisterSet {}
  for register in 0..program.header.parameters.size { parameters.add(u8(register)) }
  parameters
}

// Returns what each loop writes.
fn find_writes(program: Program) -> List<Writes> {
  var by_loop = program.loops.map(_ => Writes {})
  var next_writes = [program.code.size; max_registers]

  // This goes backward, and has a set for the innermost open loop and for each one around it.
  var written = RegisterSet {}, written_outside = List<RegisterSet>()
  for at, instruction in reverse program.code {
    if register_written(instruction) is some(register) {
      written.add(register)
      next_writes[register] = at
    } else if instruction is :end_for(_) {
      written_outside.push(replace(edit written, RegisterSet {}))
    } else if instruction is :begin_for(number) {
      Loop { counter, limit, .. } = program.loops[number]
      by_loop[number] = Writes {
        registers: written,
        counter: if written.has(counter) { next_writes[counter] } else { none },
        limit: if written.has(limit) { next_writes[limit] } else { none },
      }

      written.add(counter)
      next_writes[counter] = at
      written.add_all(written_outside.pop() else panic("a `for` has an `end`"))
    }
  }

  by_loop
}

// Returns what's live in each loop, if the end of a run uses the registers in `given_back`.
fn Usage.find_live(self, program: Program, given_back: RegisterSet) -> List<Live> {
  // The first walk finds what each loop reads, and the second takes that around its back edge.
  // Blocks nest, so there's no other way back, and two walks are enough at any depth.
  var by_loop = program.loops.map(_ => Live {}), live_at_heads = Map<Size, RegisterSet>()
  for _ in 0..2 {
    @spread_live(program, given_back, edit by_loop, edit live_at_heads)
  }

  by_loop
}

// Walks the code backward, once. `live_at_heads` is keyed by where each loop jumps back to.
fn Usage.spread_live(
  self,
  program: Program,
  given_back: RegisterSet,
  edit by_loop: [Live],
  edit live_at_heads: Map<Size, RegisterSet>,
) {
  var live = given_back

  // For each open block, what's live where its first instruction may jump to.
  var skipped_to = List<RegisterSet>()
  for at, instruction in reverse program.code {
    if register_written(instruction) is some(register) { live.remove(register) }
    match instruction {
      :compute(_, _, left, right) => for register in [left, right] { live.add(register) }
      :move(_, from) => live.add(from)
      :finish(from, _) => {
        live.add(from)
        live.add_all(given_back)
      }
      :select(_, condition, yes, no) => for register in [condition, yes, no] { live.add(register) }
      :load(_, address) => for register in [address.column, address.row] { live.add(register) }
      :store(from, address) => {
        for register in [from, address.column, address.row] { live.add(register) }
      }
      :width(..) | :height(..) => {}
      :end_for(number) => {
        counted = program.loops[number]
        by_loop[number].after_loop = live
        if live_at_heads.get(counted.body) is some(head) { live.add_all(head) }
        for register in [counted.counter, counted.limit] { live.add(register) }
        by_loop[number].after_pass = live
      }
      :begin_for(number) => {
        counted = program.loops[number]
        live_at_heads[counted.body] = live
        if (@constant_passes(counted) else 0) <= 0 { live.add_all(by_loop[number].after_loop) }
        live.add(counted.limit)
        live.remove(counted.counter)
        live.add(counted.start)
      }
      // This is an `else`, which the true branch jumps from.
      :jump(target) if target > at + 1 => swap(edit live, edit skipped_to[skipped_to.size - 1])
      :jump(target) => {
        skipped_to.push(live)
        if target < at and live_at_heads.get(target) is some(head) { live.add_all(head) }
      }
      :jump_unless(condition, target) => {
        live.add_all(skipped_to.pop() else panic("a block has an `end`"))
        live.add(condition)
        if program.code[target - 1] == :jump(at) { live_at_heads[at] = live }
      }
    }
  }
}
