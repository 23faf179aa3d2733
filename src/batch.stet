// Runs a cleared loop, with no test of any window, divisor or fuel.
//
// It takes the passes in batches, and does each step for a whole batch before the next step, apart
// from those in the loop's chain. That reorders the work, which is only safe because a cleared loop
// can't stop halfway.
import ./bytecode { Registers }
import ./chain { Chain }
import ./clearance { Forecast, Reach }
import ./operation { choose }
import ./graph { Place }
import ./plan { Outcome, Plan, Step }
import ./spaces { Spaces }
import ./span { Pass, Passes }
import ./vector { Count, Lanes, batch_size }

data Batch { first: Pass, count: Count }

// Leaves every live register but the loop's counter as checked passes would, and returns the fuel
// that was used.
pub fn run(
  plan: Plan,
  forecast: Forecast,
  chain: Chain?,
  passes: Passes,
  edit lanes: [Lanes],
  edit registers: Registers,
  edit spaces: Spaces,
  edit canvas: [u8],
) -> Size {
  var fuel = 0
  for slot in plan.constants {
    lanes[slot][..min(passes, batch_size)].fill(forecast.lines[slot].first)
  }

  (start, end) = if chain is some(found) { (found.first, found.end) } else { (0, 0) }
  (before, chained, after) = (plan.steps[..start], plan.steps[start..end], plan.steps[end..])
  for first in 0..passes by batch_size {
    batch = Batch { first, count: min(passes - first, batch_size) }
    if chain is not none {
      run_by_step(before, forecast, batch, edit lanes, edit registers, edit spaces, edit canvas)
      run_by_pass(
        chained,
        plan.carries,
        forecast,
        batch,
        edit lanes,
        edit registers,
        edit spaces,
        edit canvas,
      )
    }

    run_by_step(after, forecast, batch, edit lanes, edit registers, edit spaces, edit canvas)
    fuel += lanes[plan.fuel][..batch.count].sum(used => Int(used))
  }

  last = passes - 1
  for Outcome { register, slot } in plan.outcomes {
    registers[register] = if plan.all[slot].shape is :varying {
      lanes[slot][last % batch_size]
    } else {
      forecast.lines[slot].at(last)
    }
  }

  fuel
}

simd fn run_by_step(
  steps: [Step],
  forecast: Forecast,
  batch: Batch,
  edit lanes: [Lanes],
  edit registers: Registers,
  edit spaces: Spaces,
  edit canvas: [u8],
) {
  Batch { first, count } = batch
  for step in steps {
    slot = step.slot
    lanes.edit_item(slot, (edit earlier, edit out, edit _) => match step.node {
      _ if step.shape is :stepping =>
        vector.trace_line(forecast.lines[slot], first, count, edit out)
      :compute(operation, left, right) =>
        vector.compute(operation, earlier[left], earlier[right], count, edit out)
      :select(condition, yes, no) =>
        vector.select(earlier[condition], earlier[yes], earlier[no], count, edit out)
      :running(register, operation, by) =>
        vector.accumulate(operation, edit registers[register], earlier[by], count, edit out)
      :load(place) => {
        (reach, size) = (forecast.reaches[slot], place.size)
        buffer = spaces.buffer(place.space, canvas)
        if reach.is_regular {
          vector.load(buffer, reach.at(first), reach.step, size, count, edit out)
        } else {
          columns = earlier[place.column]
          vector.gather(buffer, reach, columns, earlier[place.row], size, count, edit out)
        }
      }
      :store(from, place) => {
        (reach, size) = (forecast.reaches[slot], place.size)
        values = earlier[from]
        edit buffer = if place.space is :memory { spaces.memory[..] } else { canvas }
        if reach.is_regular {
          vector.store(edit buffer, reach.at(first), reach.step, size, count, values)
        } else {
          columns = earlier[place.column]
          vector.scatter(edit buffer, reach, columns, earlier[place.row], size, count, values)
        }
      }
      :input(_)
          | :width(_)
          | :height(_)
          | :constant(_)
          | :column
          | :store_if(..)
          | :at_most(..)
          | :carried(_) => {
        panic("a fixed node isn't a step, and a carried one is always in the chain")
      }
    })
  }
}

fn run_by_pass(
  steps: [Step],
  carries: [Outcome],
  forecast: Forecast,
  batch: Batch,
  edit lanes: [Lanes],
  edit registers: Registers,
  edit spaces: Spaces,
  edit canvas: [u8],
) {
  for k in 0..batch.count {
    pass = batch.first + k
    for step in steps {
      slot = step.slot
      lanes[slot][k] = match step.node {
        _ if step.shape is :stepping => forecast.lines[slot].at(pass)
        :compute(operation, left, right) => operation.apply(lanes[left][k], lanes[right][k])
        :select(condition, yes, no) => choose(lanes[condition][k], lanes[yes][k], lanes[no][k])
        :carried(register) => registers[register]
        :running(register, operation, by) => {
          registers[register] = operation.apply(registers[register], lanes[by][k])
          registers[register]
        }
        :load(place) => {
          at = position(place, forecast.reaches[slot], pass, lanes, k)
          vector.read_bytes(spaces.buffer(place.space, canvas), at, place.size)
        }
        :store(from, place) => {
          at = position(place, forecast.reaches[slot], pass, lanes, k)
          edit buffer = if place.space is :memory { spaces.memory[..] } else { canvas }
          vector.write_bytes(edit buffer, at, place.size, lanes[from][k])
          continue
        }
        :input(_)
            | :width(_)
            | :height(_)
            | :constant(_)
            | :column
            | :store_if(..)
            | :at_most(..) => {
          panic("a fixed node isn't a step")
        }
      }
    }

    for carry in carries { registers[carry.register] = lanes[carry.slot][k] }
  }
}

inline fn position(place: Place, reach: Reach, pass: Pass, lanes: [Lanes], k: Size) -> Int {
  if reach.is_regular {
    reach.at(pass)
  } else {
    reach.at_address(lanes[place.column][k], lanes[place.row][k])
  }
}
