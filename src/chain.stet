// Finds the steps of a cleared loop that depend on earlier passes, through a register or through
// bytes. Those have to run a pass at a time, and the steps before and after them needn't.
import ./reach { Grid, Reach }
import ./schedule { Access, Schedule, Steps }

// Returns none if the passes are independent. A chain includes any steps that lie between two
// dependent ones, so the steps of one pass always keep their order.
pub fn find_chain(schedule: Schedule, reaches: [Reach], grid: Grid) -> Steps? {
  colliding = find_collisions(schedule, reaches, grid) else return schedule.handing_over
  colliding.including(schedule.handing_over)
}

// Returns the steps that may depend on another pass through bytes, or none if no step can.
pub fn find_collisions(schedule: Schedule, reaches: [Reach], grid: Grid) -> Steps? {
  // A body with very many accesses could make the search below cost more than its fuel pays for.
  writable = schedule.accesses.count(access => access.place.space is not :source(_))
  if writable * writable / grid.rows > grid.columns * schedule.steps.size {
    return Steps { first: schedule.first_by_pass, end: schedule.steps.size }
  }

  var chain: Steps? = none
  for i, store in schedule.accesses {
    if store.kind is :load { continue }
    for j, other in schedule.accesses {
      // A step takes one row's passes in order, but it doesn't finish a row before it starts
      // another.
      if (i != j or (grid.rows > 1 and store.kind is :store))
          and (store.step, other.step) is (some(a), some(b))
          and may_collide(store, reaches[i], other, reaches[j], grid) {
        chain = Steps { first: min(a, b), end: max(a, b) + 1 }.including(chain)
      }
    }
  }

  chain
}

// Whether a store and another access may touch the same byte in different passes. Two targets may
// overlap, so they're compared by their positions in the canvas.
fn may_collide(a: Access, a_reach: Reach, b: Access, b_reach: Reach, grid: Grid) -> Bool {
  if b.place.space is :source(_) or (a.place.space is :memory) != (b.place.space is :memory) {
    return false
  }

  if a_reach.end <= b_reach.low or b_reach.end <= a_reach.low { return false }
  if a.route is not :strided(none) or b.route is not :strided(none) { return true }
  if a_reach.step != b_reach.step or a_reach.row_step != b_reach.row_step { return true }

  // They move together, as a pixel's channels do. It's enough that each pass steps clear of both.
  low = min(a_reach.origin, b_reach.origin)
  size = max(a_reach.origin + a.place.size, b_reach.origin + b.place.size) - low
  (across, down) = (a_reach.step.abs(), a_reach.row_step.abs())
  if grid.rows == 1 { return size > across }
  not (stays_apart(size, across, grid.columns, down) or stays_apart(size, down, grid.rows, across))
}

// Whether `count` pieces of `size` bytes that are `step` apart, in lines that are `line_step`
// apart, have no byte in common.
fn stays_apart(size: Int, step: Int, count: Int, line_step: Int) -> Bool {
  size <= step and (count - 1) * step + size <= line_step
}
