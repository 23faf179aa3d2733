// Finds the steps of a cleared loop that depend on earlier passes, through a register or through
// bytes. Those have to run a pass at a time, and the steps before and after them needn't.
import ./clearance { Forecast }
import ./plan { Access, Plan }
import ./span { Passes }

// The plan's steps from `first` up to `end`. It includes any that lie between two dependent ones,
// so the steps of one pass always keep their order.
pub data Chain { first: Size, end: Size } where first < end

// Returns none if the passes are independent.
pub fn find_chain(plan: Plan, forecast: Forecast, passes: Passes) -> Chain? {
  // A body with very many accesses could make the search below cost more than its fuel pays for.
  if plan.accesses.size * plan.accesses.size > passes * plan.steps.size {
    return Chain { first: 0, end: plan.steps.size }
  }

  var chain: Chain? = none
  for at in plan.carrying { chain = including(chain, at) }
  for store in plan.accesses {
    if not store.is_store { continue }
    for other in plan.accesses {
      if other.at != store.at and may_collide(forecast, store, other) {
        chain = including(including(chain, store.at), other.at)
      }
    }
  }

  chain
}

fn including(chain: Chain?, at: Size) -> Chain {
  so_far = chain else return Chain { first: at, end: at + 1 }
  Chain { first: min(so_far.first, at), end: max(so_far.end, at + 1) }
}

// Whether two accesses may touch the same byte in different passes. Two targets may overlap, so
// they're compared by their positions in the canvas.
fn may_collide(forecast: Forecast, a: Access, b: Access) -> Bool {
  if (a.place.space is :memory) != (b.place.space is :memory) { return false }
  (a_reach, b_reach) = (forecast.reaches[a.slot], forecast.reaches[b.slot])
  if a_reach.end <= b_reach.low or b_reach.end <= a_reach.low { return false }
  if not a_reach.is_regular or not b_reach.is_regular or a_reach.step != b_reach.step {
    return true
  }

  // They move together, as a pixel's channels do. It's enough that each pass steps clear of both.
  low = min(a_reach.origin, b_reach.origin)
  end = max(a_reach.origin + a.place.size, b_reach.origin + b.place.size)
  end - low > a_reach.step.abs()
}
