// Scratch space for a batch of passes, and the arithmetic on it. A slot holds one value of the
// loop, with a lane for each pass.
//
// These work on whole blocks of lanes. Any past the batch's count hold leftovers, which go nowhere.
import ./meaning { Trace }
import ./operation { Operation, choose, from_bool }
import ./span { Line, Pass, Plane, Span }

pub const batch_size = 256
pub const vector_size = 16
const vectors_in_block = 4
pub const block_size = vectors_in_block * vector_size

// The spare lanes let a row's last vector run past its end.
pub const lane_count = batch_size + vector_size
pub type Lanes = [i32; lane_count]
pub type Vector = [i32; vector_size]
pub type Slot = u32
pub type Count = Int where 1 <= it <= batch_size

// A batch of passes, which takes the lanes row by row. `row_lane` is the lane of its first row, in
// a slot that has one for each row.
pub data Tile { row: Pass, rows: Count, column: Pass, columns: Count, row_lane: Size = 0 }
  where rows * columns <= batch_size

pub inline fn Tile.count(self) -> Count { @rows * @columns }

pub inline fn get(lanes: Lanes, at: Size) -> Vector {
  require at + vector_size <= lane_count

  vector_of(k => lanes[at + k])
}

pub inline fn put(edit lanes: Lanes, at: Size, vector: Vector) {
  require at + vector_size <= lane_count

  for k in 0..vector_size { lanes[at + k] = vector[k] }
}

pub inline fn vector_of(lane: fn(Size) -> i32) -> Vector {
  var vector = [i32(0); vector_size]
  for k in 0..vector_size { vector[k] = lane(k) }
  vector
}

// Calls `f` with the first lane of each vector.
pub inline fn each_vector(count: Count, f: fn(Size)) {
  for block in 0..(count + block_size - 1) / block_size {
    for part in 0..vectors_in_block { f(block * block_size + part * vector_size) }
  }
}

pub inline fn fill(edit out: Lanes, count: Count, value: i32) {
  each_vector(count, at => put(edit out, at, [value; vector_size]))
}

pub inline fn copy_slot(edit slots: [Lanes], out: Slot, from: Slot, count: Count) {
  each_vector(count, at => put(edit slots[out], at, get(slots[from], at)))
}

pub inline fn trace(edit out: Lanes, tile: Tile, plane: Plane) {
  (rows, columns, step) = if tile.columns == 1 {
    (1, tile.rows, plane.row_step)
  } else {
    (tile.rows, tile.columns, plane.step)
  }

  for row in 0..rows {
    line = Line { first: plane.at(tile.row + row, tile.column), step }
    var values = vector_of(k => line.at(k))
    for at in 0..columns by vector_size {
      put(edit out, row * columns + at, values)
      values = vector_of(k => values[k] +% step *% vector_size)
    }
  }
}

pub inline fn spread(edit slots: [Lanes], out: Slot, from: Slot, tile: Tile) {
  if tile.columns == 1 and tile.row_lane == 0 { return copy_slot(edit slots, out, from, tile.rows) }
  for row in 0..tile.rows {
    value = slots[from][tile.row_lane + row]
    for at in 0..tile.columns by vector_size {
      put(edit slots[out], row * tile.columns + at, [value; vector_size])
    }
  }
}

pub inline fn compute(
  edit slots: [Lanes],
  out: Slot,
  operation: Operation,
  left: Slot,
  right: Slot,
  count: Count,
) {
  require out < slots.size, left < slots.size, right < slots.size

  specialize(operation, known => if known.divides() {
    // A leftover divisor may be zero.
    slots.edit_item(out, (edit before, edit quotients, edit after) => {
      dividends = if left < out { before[left][..] } else { after[left - out - 1][..] }
      divisors = if right < out { before[right][..] } else { after[right - out - 1][..] }
      for k in 0..count { quotients[k] = known.apply(dividends[k], divisors[k]) }
    })
  } else {
    each_vector(count, at => {
      (a, b) = (get(slots[left], at), get(slots[right], at))
      put(edit slots[out], at, vector_of(k => known.apply(a[k], b[k])))
    })
  })
}

// Some bits of a slot, times a factor. The slot is rotated to the right, and then masked.
pub data Term { from: Slot, rotation: BitCount, mask: i32, factor: i32 }

pub type BitCount = Int where 0 <= it < 32

pub inline fn Term.bits(self, value: i32) -> i32 {
  i32.wrap(u32.wrap(value).rotate_right(@rotation)) & @mask
}

// The total of some terms, if the trace has the values that they name.
pub spec fn total_of(terms: [Term], trace: Trace) -> i32 {
  last = terms.last() else return 0
  total_of(terms[..terms.size - 1], trace) +% last.of(trace)
}

pub spec fn Term.of(self, trace: Trace) -> i32 { @bits(trace.of(@from)) *% @factor }

// The total of the terms, times `scale`, plus `bias`, and then shifted right with zeros.
pub data Sum { terms: List<Term>, scale: i32, bias: i32, shift: BitCount }

pub inline fn Sum.finish(self, total: i32) -> i32 {
  i32.wrap(u32.wrap(total *% @scale +% @bias) >> @shift)
}

pub spec fn Sum.of(self, trace: Trace) -> i32 { @finish(total_of(@terms, trace)) }

pub inline fn Sum.at(self, slots: [Lanes], lane: Size) -> i32 {
  var total: i32 = 0
  for term in @terms {
    total = total +% term.bits(slots[term.from][lane]) *% term.factor
  }

  @finish(total)
}

// The vector units are the limit here, so it's worth a branch to skip any operation on a block.
pub inline fn add_up(edit slots: [Lanes], out: Slot, sum: Sum, count: Count) {
  is_bare = sum.scale == 1 and sum.shift == 0
  for block in 0..(count + block_size - 1) / block_size {
    first = block * block_size
    var totals = [[if is_bare { sum.bias } else { 0 }; vector_size]; vectors_in_block]
    for term in sum.terms {
      from = slots[term.from]
      if term.factor != 1 {
        add_to(edit totals, from, first, value => term.bits(value) *% term.factor)
      } else if term.rotation != 0 {
        add_to(edit totals, from, first, value => term.bits(value))
      } else {
        add_to(edit totals, from, first, value => value & term.mask)
      }
    }

    if not is_bare {
      for part in 0..vectors_in_block {
        for k in 0..vector_size { totals[part][k] = sum.finish(totals[part][k]) }
      }
    }

    for part in 0..vectors_in_block {
      put(edit slots[out], first + part * vector_size, totals[part])
    }
  }
}

inline fn add_to(
  edit totals: [Vector; vectors_in_block],
  from: Lanes,
  at: Size,
  f: fn(i32) -> i32,
) {
  for part in 0..vectors_in_block {
    values = get(from, at + part * vector_size)
    for k in 0..vector_size { totals[part][k] = totals[part][k] +% f(values[k]) }
  }
}

// `truthy` looks only at its left operand, which is a bool.
pub type Comparison = less | equal | truthy

// Takes `yes` where the comparison of `left` with `right` holds, and otherwise `no`.
pub data Choice { comparison: Comparison, left: Slot, right: Slot, yes: Slot, no: Slot }

inline fn Comparison.holds(self, left: i32, right: i32) -> Bool {
  match self {
    :less => left < right
    :equal => left == right
    :truthy => left != 0
  }
}

pub inline fn Choice.at(self, slots: [Lanes], lane: Size) -> i32 {
  holds = @comparison.holds(slots[@left][lane], slots[@right][lane])
  choose(from_bool(holds), slots[@yes][lane], slots[@no][lane])
}

pub inline fn select(edit slots: [Lanes], out: Slot, choice: Choice, count: Count) {
  match choice.comparison {
    :less => select_by(edit slots, out, choice, :less, count)
    :equal => select_by(edit slots, out, choice, :equal, count)
    :truthy => select_by(edit slots, out, choice, :truthy, count)
  }
}

inline fn select_by(
  edit slots: [Lanes],
  out: Slot,
  choice: Choice,
  known: Comparison,
  count: Count,
) {
  Choice { left, right, yes, no, .. } = choice
  each_vector(count, at => {
    (a, b) = (get(slots[left], at), get(slots[right], at))
    (chosen, other) = (get(slots[yes], at), get(slots[no], at))
    put(edit slots[out], at, vector_of(k => if known.holds(a[k], b[k]) {
      chosen[k]
    } else {
      other[k]
    }))
  })
}

// This goes through the passes in order, so a sum of floats rounds just as it would when checked.
pub fn accumulate(operation: Operation, edit total: i32, by: Lanes, count: Count, edit out: Lanes) {
  var latest = total
  specialize(
    operation,
    known => for k in 0..count {
      latest = known.apply(latest, by[k])
      out[k] = latest
    },
  )

  total = latest
}

pub inline fn extremes(lanes: Lanes, count: Count) -> Span {
  claim every k in 0..count { result.has(lanes[k]) }

  var low = lanes[0], high = lanes[0]
  for k in 0..count { (low, high) = (min(low, lanes[k]), max(high, lanes[k])) }
  Span { low, high }
}

pub inline fn total(lanes: Lanes, count: Count) -> Int {
  var sum = 0
  for k in 0..count { sum = sum +% lanes[k] }
  sum
}

// Calls a closure with a literal. It's inlined, so each case gets a loop of its own, with no
// `match` inside.
inline fn specialize(operation: Operation, body: fn(Operation)) {
  match operation {
    :add => body(:add)
    :sub => body(:sub)
    :mul => body(:mul)
    :div => body(:div)
    :rem => body(:rem)
    :min => body(:min)
    :max => body(:max)
    :bit_and => body(:bit_and)
    :bit_or => body(:bit_or)
    :bit_xor => body(:bit_xor)
    :shl => body(:shl)
    :shr => body(:shr)
    :ushr => body(:ushr)
    :eq => body(:eq)
    :ne => body(:ne)
    :lt => body(:lt)
    :le => body(:le)
    :fadd => body(:fadd)
    :fsub => body(:fsub)
    :fmul => body(:fmul)
    :fdiv => body(:fdiv)
    :fsqrt => body(:fsqrt)
    :flt => body(:flt)
    :fle => body(:fle)
    :to_float => body(:to_float)
    :to_int => body(:to_int)
    :both => body(:both)
    :either => body(:either)
    :negate => body(:negate)
  }
}
