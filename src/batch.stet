// Runs a cleared loop, with no test of any window, divisor or fuel.
//
// It takes the passes in batches, and does each step for a whole batch before the next step, apart
// from those in the loop's chain. That reorders the work, which is only safe because a cleared loop
// can't stop halfway.
import cpu/simd512
import ./bytecode { Registers }
import ./clearance { Forecast, Reach }
import ./lanes { Count, Lanes, batch_size }
import ./operation { choose }
import ./schedule { Schedule, Step, Steps, Transfer }
import ./spaces { Spaces }
import ./span { Line, Pass, Passes }
import ./transfer

data Batch { first: Pass, count: Count }

// What a cleared loop changes, apart from bytes. The lists are reused from loop to loop.
pub type Scratch { slots: List<Lanes> = [], held: List<i32> = [], fuel_used: Int = 0 }

pub fn Scratch.new() -> Scratch { Scratch {} }

// Leaves every live register but the loop's counter as checked passes would, and returns the fuel
// that was used.
pub fn Scratch.run(
  edit self,
  schedule: Schedule,
  forecast: Forecast,
  chain: Steps?,
  passes: Passes,
  edit registers: Registers,
  edit spaces: Spaces,
  edit canvas: [u8],
) -> Size {
  @slots.grow_to(schedule.slot_count, [i32(0); batch_size])
  for (slot, id) in schedule.constants {
    lanes.fill(edit @slots[slot], min(passes, batch_size), forecast.lines[id].first)
  }

  @held.clear()
  for id in schedule.held { @held.push(forecast.lines[id].first) }
  @fuel_used = passes * schedule.fuel_per_pass

  (start, end) = (chain?.first else 0, chain?.end else 0)
  for first in 0..passes by batch_size {
    batch = Batch { first, count: min(passes - first, batch_size) }
    if chain is not none {
      @run_by_step(schedule.steps[..start], forecast, batch, edit spaces, edit canvas)
      @run_by_pass(schedule, schedule.steps[start..end], forecast, batch, edit spaces, edit canvas)
    }

    @run_by_step(schedule.steps[end..], forecast, batch, edit spaces, edit canvas)
  }

  last = passes - 1
  for outcome in schedule.outcomes {
    registers[outcome.register] = match outcome.slot {
      some(slot) => @slots[slot][last % batch_size]
      none => forecast.lines[outcome.node].at(last)
    }
  }

  @fuel_used
}

simd fn Scratch.run_by_step(
  edit self,
  steps: [Step],
  forecast: Forecast,
  batch: Batch,
  edit spaces: Spaces,
  edit canvas: [u8],
) {
  simd512.enable()
  Batch { first, count } = batch
  edit slots = @slots[..]
  for Step { out, action } in steps {
    match action {
      :trace(id) => {
        rest = Line { first: forecast.lines[id].at(first), step: forecast.lines[id].step }
        lanes.each_vector(
          count,
          at => lanes.put(edit slots[out], at, lanes.vector_of(k => rest.at(at + k))),
        )
      }
      :compute(operation, left, right) =>
        lanes.compute(edit slots, out, operation, left, right, count)
      :select(condition, yes, no) => lanes.select(edit slots, out, condition, yes, no, count)
      :running(held, operation, by) => slots.edit_two(by, out, (edit amounts, edit totals) => {
        lanes.accumulate(operation, edit @held[held], amounts, count, edit totals)
      })
      :load(Transfer { access, space, size, route }) => {
        (reach, buffer) = (forecast.reaches[access], spaces.buffer(space, canvas))
        match route {
          :strided =>
            transfer.load(buffer, reach.at(first), reach.step, size, count, edit slots[out])
          :scattered(columns, rows) =>
            transfer.gather(buffer, reach, columns, rows, size, count, edit slots, out)
        }
      }
      :store(from, Transfer { access, space, size, route }) => {
        reach = forecast.reaches[access]
        edit buffer = if space is :memory { spaces.memory[..] } else { canvas }
        match route {
          :strided =>
            transfer.store(edit buffer, reach.at(first), reach.step, size, count, slots[from])
          :scattered(columns, rows) => transfer.scatter(
            edit buffer,
            reach,
            slots[columns],
            slots[rows],
            size,
            count,
            slots[from],
          )
        }
      }
      :spend(fuel) => @fuel_used += lanes.total(slots[fuel], count)
    }
  }
}

fn Scratch.run_by_pass(
  edit self,
  schedule: Schedule,
  steps: [Step],
  forecast: Forecast,
  batch: Batch,
  edit spaces: Spaces,
  edit canvas: [u8],
) {
  edit slots = @slots[..]
  for k in 0..batch.count {
    pass = batch.first + k
    for handover in schedule.handovers { slots[handover.slot][k] = @held[handover.held] }
    for Step { out, action } in steps {
      slots[out][k] = match action {
        :trace(id) => forecast.lines[id].at(pass)
        :compute(operation, left, right) => operation.apply(slots[left][k], slots[right][k])
        :select(condition, yes, no) => choose(slots[condition][k], slots[yes][k], slots[no][k])
        :running(held, operation, by) => {
          @held[held] = operation.apply(@held[held], slots[by][k])
          @held[held]
        }
        :load(way) => {
          at = position(way, forecast.reaches[way.access], pass, slots, k)
          transfer.read_bytes(spaces.buffer(way.space, canvas), at, way.size)
        }
        :store(from, way) => {
          at = position(way, forecast.reaches[way.access], pass, slots, k)
          edit buffer = if way.space is :memory { spaces.memory[..] } else { canvas }
          transfer.write_bytes(edit buffer, at, way.size, slots[from][k])
          continue
        }
        :spend(fuel) => {
          @fuel_used += slots[fuel][k]
          continue
        }
      }
    }

    for handover in schedule.handovers { @held[handover.held] = slots[handover.next][k] }
  }
}

inline fn position(way: Transfer, reach: Reach, pass: Pass, slots: [Lanes], k: Size) -> Int {
  match way.route {
    :strided => reach.at(pass)
    :scattered(columns, rows) => reach.at_address(slots[columns][k], slots[rows][k])
  }
}
