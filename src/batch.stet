// Runs a cleared loop many passes at a time. Each step is done for a whole batch of passes before
// the next step begins, so it's dispatched once for the batch, and uses vector instructions.
//
// That reorders the loop's work. It's only safe because a cleared loop can't stop halfway, and only
// for the loops that `can_run` accepts.
import ./bytecode { Registers, Space, Unit }
import ./clearance { Forecast, Reach }
import ./operation { Operation, choose }
import ./plan { Place, Plan, Step }
import ./spaces { Spaces, read_unit, write_unit }
import ./span { Line, Pass, Passes }
import ./window { Extent }

pub const batch_size = 256

// A plan with more slots than this runs serially. That bounds the scratch space, and the pairs of
// accesses that `can_run` compares.
pub const max_slots = 512

// One slot's value in each pass of a batch.
pub type Lanes = [i32; batch_size]

type Count = Int where 1 <= it <= batch_size

// Whether no pass depends on an earlier one, through a register or through bytes.
pub fn can_run(plan: Plan, forecast: Forecast) -> Bool {
  if not plan.carries.is_empty() or plan.all.size > max_slots { return false }
  for store in plan.steps {
    :store(_, written) = store.node else continue
    for other in plan.steps {
      if other.slot != store.slot
          and other.node is :load(place) | :store(_, place)
          and share_a_buffer(written.space, place.space)
          and may_collide(
            written,
            forecast.reaches[store.slot],
            place,
            forecast.reaches[other.slot],
          ) {
        return false
      }
    }
  }

  true
}

// Two targets may overlap, so they're compared by their positions in the canvas.
fn share_a_buffer(a: Space, b: Space) -> Bool {
  (a, b) is (:memory, :memory) | (:target(_), :target(_))
}

// Whether two accesses to one buffer may touch the same byte in different passes.
fn may_collide(a: Place, a_reach: Reach, b: Place, b_reach: Reach) -> Bool {
  if a_reach.end <= b_reach.low or b_reach.end <= a_reach.low { return false }
  if not a.is_regular or not b.is_regular or a_reach.step != b_reach.step { return true }

  // They move together, as a pixel's channels do. It's enough that each pass steps clear of both.
  low = min(a_reach.origin, b_reach.origin)
  end = max(a_reach.origin + a.unit.size, b_reach.origin + b.unit.size)
  end - low > a_reach.step.abs()
}

// Leaves each varying slot's last value in `values`.
pub simd fn run(
  plan: Plan,
  forecast: Forecast,
  passes: Passes,
  edit lanes: [Lanes],
  edit values: [i32],
  edit registers: Registers,
  edit spaces: Spaces,
  edit canvas: [u8],
) {
  for slot in plan.constants {
    lanes[slot][..min(passes, batch_size)].fill(forecast.lines[slot].first)
  }

  for first in 0..passes by batch_size {
    count: Count = min(passes - first, batch_size)
    for step in plan.steps {
      slot = step.slot
      run_step(
        step,
        forecast,
        first,
        count,
        lanes[..slot],
        edit lanes[slot],
        edit registers,
        edit spaces,
        edit canvas,
      )
    }
  }

  for outcome in plan.outcomes {
    values[outcome.slot] = lanes[outcome.slot][(passes - 1) % batch_size]
  }
}

inline fn run_step(
  step: Step,
  forecast: Forecast,
  first: Pass,
  count: Count,
  earlier: [Lanes],
  edit out: Lanes,
  edit registers: Registers,
  edit spaces: Spaces,
  edit canvas: [u8],
) {
  if step.shape is :stepping {
    return trace_line(forecast.lines[step.slot], first, count, edit out)
  }

  match step.node {
    :compute(operation, left, right) =>
      compute(operation, earlier[left], earlier[right], count, edit out)
    :select(condition, yes, no) =>
      select(earlier[condition], earlier[yes], earlier[no], count, edit out)
    :running(register, operation, by) =>
      accumulate(operation, edit registers[register], earlier[by], count, edit out)
    :load(place) => {
      reach = forecast.reaches[step.slot]
      buffer = spaces.buffer(place.space, canvas)
      if place.is_regular {
        load(buffer, reach.at(first), reach.step, place.unit, count, edit out)
      } else {
        gather(
          buffer,
          reach,
          earlier[place.column],
          earlier[place.row],
          place.unit,
          count,
          edit out,
        )
      }
    }
    :store(from, place) => {
      reach = forecast.reaches[step.slot]
      edit buffer = if place.space is :memory { spaces.memory[..] } else { canvas }
      if place.is_regular {
        store(edit buffer, reach.at(first), reach.step, place.unit, count, earlier[from])
      } else {
        scatter(
          edit buffer,
          reach,
          earlier[place.column],
          earlier[place.row],
          place.unit,
          count,
          earlier[from],
        )
      }
    }
    :input(_) | :width(_) | :height(_) | :counter(_) | :induction(..) | :carried(_) => {
      panic("a batch has no such step")
    }
  }
}

inline fn trace_line(line: Line, first: Pass, count: Count, edit out: Lanes) {
  rest = Line { first: line.at(first), step: line.step }
  for k in 0..count { out[k] = rest.at(k) }
}

simd fn compute(operation: Operation, left: Lanes, right: Lanes, count: Count, edit out: Lanes) {
  specialize(operation, known => for k in 0..count { out[k] = known.apply(left[k], right[k]) })
}

simd fn select(condition: Lanes, yes: Lanes, no: Lanes, count: Count, edit out: Lanes) {
  for k in 0..count { out[k] = choose(condition[k], yes[k], no[k]) }
}

// This goes through the passes in order, so a sum of floats rounds just as it would when checked.
fn accumulate(operation: Operation, edit total: i32, by: Lanes, count: Count, edit out: Lanes) {
  var latest = total
  specialize(
    operation,
    known => for k in 0..count {
      latest = known.apply(latest, by[k])
      out[k] = latest
    },
  )

  total = latest
}

// The usual layouts of pixels each get a loop with a constant step, which can be vectorized.
simd fn load(buffer: [u8], at: Int, step: Int, unit: Unit, count: Count, edit out: Lanes) {
  match (unit, step) {
    (:byte, 1) => load_forward(buffer[at..], 1, :byte, count, edit out)
    (:byte, 2) => load_forward(buffer[at..], 2, :byte, count, edit out)
    (:byte, 3) => load_forward(buffer[at..], 3, :byte, count, edit out)
    (:byte, 4) => load_forward(buffer[at..], 4, :byte, count, edit out)
    (:half, 2) => load_forward(buffer[at..], 2, :half, count, edit out)
    (:word, 4) => load_forward(buffer[at..], 4, :word, count, edit out)
    (:word, 8) => load_forward(buffer[at..], 8, :word, count, edit out)
    else => specialize_unit(
      unit,
      known => for k in 0..count { out[k] = read_unit(buffer, at + k * step, known) },
    )
  }
}

inline fn load_forward(bytes: [u8], step: Extent, unit: Unit, count: Count, edit out: Lanes) {
  require (count - 1) * step + unit.size <= bytes.size

  for k in 0..count { out[k] = read_unit(bytes, k * step, unit) }
}

simd fn store(edit buffer: [u8], at: Int, step: Int, unit: Unit, count: Count, from: Lanes) {
  match (unit, step) {
    (:byte, 1) => store_forward(edit buffer[at..], 1, :byte, count, from)
    (:byte, 3) => store_forward(edit buffer[at..], 3, :byte, count, from)
    (:byte, 4) => store_forward(edit buffer[at..], 4, :byte, count, from)
    (:half, 2) => store_forward(edit buffer[at..], 2, :half, count, from)
    (:word, 4) => store_forward(edit buffer[at..], 4, :word, count, from)
    else => specialize_unit(
      unit,
      known => for k in 0..count { write_unit(edit buffer, at + k * step, known, from[k]) },
    )
  }
}

inline fn store_forward(edit bytes: [u8], step: Extent, unit: Unit, count: Count, from: Lanes) {
  require (count - 1) * step + unit.size <= bytes.size

  for k in 0..count { write_unit(edit bytes, k * step, unit, from[k]) }
}

fn gather(
  buffer: [u8],
  reach: Reach,
  columns: Lanes,
  rows: Lanes,
  unit: Unit,
  count: Count,
  edit out: Lanes,
) {
  specialize_unit(
    unit,
    known => for k in 0..count {
      out[k] = read_unit(buffer, reach.at_address(columns[k], rows[k]), known)
    },
  )
}

fn scatter(
  edit buffer: [u8],
  reach: Reach,
  columns: Lanes,
  rows: Lanes,
  unit: Unit,
  count: Count,
  from: Lanes,
) {
  specialize_unit(
    unit,
    known => for k in 0..count {
      write_unit(edit buffer, reach.at_address(columns[k], rows[k]), known, from[k])
    },
  )
}

// These call a closure with a literal. It's inlined, so each case gets a loop of its own, with no
// `match` inside.

inline fn specialize_unit(unit: Unit, body: fn(Unit)) {
  match unit {
    :byte => body(:byte)
    :half => body(:half)
    :word => body(:word)
  }
}

inline fn specialize(operation: Operation, body: fn(Operation)) {
  match operation {
    :add => body(:add)
    :sub => body(:sub)
    :mul => body(:mul)
    :div => body(:div)
    :rem => body(:rem)
    :min => body(:min)
    :max => body(:max)
    :bit_and => body(:bit_and)
    :bit_or => body(:bit_or)
    :bit_xor => body(:bit_xor)
    :shl => body(:shl)
    :shr => body(:shr)
    :ushr => body(:ushr)
    :eq => body(:eq)
    :ne => body(:ne)
    :lt => body(:lt)
    :le => body(:le)
    :fadd => body(:fadd)
    :fsub => body(:fsub)
    :fmul => body(:fmul)
    :fdiv => body(:fdiv)
    :fsqrt => body(:fsqrt)
    :flt => body(:flt)
    :fle => body(:fle)
    :to_float => body(:to_float)
    :to_int => body(:to_int)
    :both => body(:both)
    :either => body(:either)
    :negate => body(:negate)
  }
}
