// Finds the steps of a cleared loop that depend on earlier passes, through a register or through
// bytes. Those have to run a pass at a time, and the steps before and after them needn't.
import ./clearance { Reach }
import ./schedule { Access, Schedule, Steps }
import ./span { Passes }

// Returns none if the passes are independent. A chain includes any steps that lie between two
// dependent ones, so the steps of one pass always keep their order.
pub fn find_chain(schedule: Schedule, reaches: [Reach], passes: Passes) -> Steps? {
  // A body with very many accesses could make the search below cost more than its fuel pays for.
  writable = schedule.accesses.count(access => access.place.space is not :source(_))
  if writable * writable > passes * schedule.steps.size {
    return Steps { first: 0, end: schedule.steps.size }
  }

  var chain = schedule.handing_over
  for i, store in schedule.accesses {
    if not store.is_store { continue }
    for j, other in schedule.accesses {
      if i != j
          and (store.step, other.step) is (some(a), some(b))
          and may_collide(store, reaches[i], other, reaches[j]) {
        chain = Steps { first: min(a, b), end: max(a, b) + 1 }.including(chain)
      }
    }
  }

  chain
}

// Whether a store and another access may touch the same byte in different passes. Two targets may
// overlap, so they're compared by their positions in the canvas.
fn may_collide(a: Access, a_reach: Reach, b: Access, b_reach: Reach) -> Bool {
  if b.place.space is :source(_) or (a.place.space is :memory) != (b.place.space is :memory) {
    return false
  }

  if a_reach.end <= b_reach.low or b_reach.end <= a_reach.low { return false }
  if not a.is_strided or not b.is_strided or a_reach.step != b_reach.step { return true }

  // They move together, as a pixel's channels do. It's enough that each pass steps clear of both.
  low = min(a_reach.origin, b_reach.origin)
  end = max(a_reach.origin + a.place.size, b_reach.origin + b.place.size)
  end - low > a_reach.step.abs()
}
