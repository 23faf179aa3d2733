// Runs a cleared loop a pass at a time, with no test of any window, divisor or fuel.
import ./bytecode { Registers }
import ./clearance { Forecast }
import ./operation { choose }
import ./plan { Place, Plan, Slot }
import ./spaces { Spaces, read_unit, write_unit }
import ./span { Pass, Passes }

// Leaves each varying slot's last value in `values`.
pub fn run(
  plan: Plan,
  forecast: Forecast,
  passes: Passes,
  edit values: [i32],
  edit registers: Registers,
  edit spaces: Spaces,
  edit canvas: [u8],
) {
  for slot in plan.constants { values[slot] = forecast.lines[slot].first }
  for pass in 0..passes {
    for step in plan.steps {
      slot = step.slot
      if step.shape is :stepping {
        values[slot] = forecast.lines[slot].at(pass)
        continue
      }

      match step.node {
        :compute(operation, left, right) =>
          values[slot] = operation.apply(values[left], values[right])
        :select(condition, yes, no) => {
          values[slot] = choose(values[condition], values[yes], values[no])
        }
        :load(place) => {
          at = position(place, forecast, slot, pass, values)
          values[slot] = read_unit(spaces.buffer(place.space, canvas), at, place.unit)
        }
        :store(from, place) => {
          at = position(place, forecast, slot, pass, values)
          edit buffer = if place.space is :memory { spaces.memory[..] } else { canvas }
          write_unit(edit buffer, at, place.unit, values[from])
        }
        :carried(register) => values[slot] = registers[register]
        :running(register, operation, by) => {
          registers[register] = operation.apply(registers[register], values[by])
          values[slot] = registers[register]
        }
        :input(_) | :width(_) | :height(_) | :counter(_) | :induction(..) => {
          panic("this node is never varying")
        }
      }
    }

    for carry in plan.carries { registers[carry.register] = values[carry.slot] }
  }
}

inline fn position(place: Place, forecast: Forecast, slot: Slot, pass: Pass, values: [i32]) -> Int {
  reach = forecast.reaches[slot]
  if place.is_regular {
    reach.at(pass)
  } else {
    reach.at_address(values[place.column], values[place.row])
  }
}
