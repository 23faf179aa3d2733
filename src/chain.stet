// Finds the steps of a cleared loop that depend on earlier passes, through a register or through
// bytes. Those have to run a pass at a time, and the steps before and after them needn't.
import ./batch { Job }
import ./reach { Grid, Reach, Touch }
import ./schedule { Access, Steps }

// Returns none if the passes are independent. A chain includes any steps that lie between two
// dependent ones, so the steps of one pass always keep their order.
pub fn find_chain(job: Job, budget: Int) -> Steps? {
  claim orders(result, job)
  claim if job.schedule.handing_over is some(handing) {
    result is some(chain) and chain.first <= handing.first and handing.end <= chain.end
  }

  colliding = find_collisions(job, budget) else return job.schedule.handing_over
  colliding.including(job.schedule.handing_over)
}

// Returns the steps that may depend on another pass through bytes, or none if no step can. It
// compares at most `budget` pairs of accesses, and if there are more, takes them all to collide.
pub fn find_collisions(job: Job, budget: Int) -> Steps? {
  claim orders(result, job)
  claim result is not some(steps) or steps.first < steps.end

  (accesses, grid) = (job.schedule.accesses[..], job.grid)
  stores = accesses.count(access => access.kind is not :load)
  if stores * accesses.size > budget { return every_access(accesses) }

  var chain: Steps? = none
  for i, store in accesses {
    if store.kind is :load { continue }
    for j, other in accesses {
      invariant chain is not some(steps) or steps.first < steps.end
      invariant every done in 0..i {
        every k in 0..accesses.size { orders_pair(chain, job, done, k) }
      }

      invariant every done in 0..j { orders_pair(chain, job, i, done) }

      // A step takes one row's passes in order, but it doesn't finish a row before it starts
      // another.
      if (i != j or (grid.rows > 1 and store.kind is :store))
          and (store.step, other.step) is (some(a), some(b))
          and may_collide(job.reaches[i], job.reaches[j], grid) {
        chain = Steps { first: min(a, b), end: max(a, b) + 1 }.including(chain)
      }
    }
  }

  chain
}

// Returns the accesses that may depend on another pass of a single row, for a report. It compares
// every pair, whatever that costs.
pub fn colliding_accesses(job: Job) -> List<Access> {
  accesses = job.schedule.accesses[..]
  var collides = accesses.map(_ => false)
  for i, store in accesses {
    if store.kind is :load { continue }
    for j, other in accesses {
      if i != j
          and other.step is not none
          and may_collide(job.reaches[i], job.reaches[j], job.grid) {
        collides[i] = true
        collides[j] = true
      }
    }
  }

  List.filled_by(accesses.size, at => at).filter(at => collides[at]).map(at => accesses[at])
}

fn every_access(accesses: [Access]) -> Steps? {
  claim every access in accesses { access.step is not some(step) or has_step(result, step) }
  claim result is not some(steps) or steps.first < steps.end

  var chain: Steps? = none
  for access in accesses {
    if access.step is some(step) {
      chain = Steps { first: step, end: step + 1 }.including(chain)
    }
  }

  chain
}

// Whether the chain has both steps, wherever a store and an access can meet on different passes.
// It leaves out a tally that meets itself, and a store that does in a single row.
spec fn orders(chain: Steps?, job: Job) -> Bool {
  every i in 0..job.schedule.accesses.size {
    every j in 0..job.schedule.accesses.size { orders_pair(chain, job, i, j) }
  }
}

spec fn orders_pair(chain: Steps?, job: Job, i: Int, j: Int) -> Bool {
  store = job.schedule.accesses.get(i) else return true
  other = job.schedule.accesses.get(j) else return true
  a = store.step else return true
  b = other.step else return true
  store.kind is :load
    or (i == j and (store.kind is :tally or job.grid.rows == 1))
    or (has_step(chain, a) and has_step(chain, b))
    or (i < job.reaches.size
      and j < job.reaches.size
      and never_meet(job.reaches[i], job.reaches[j]))
}

spec fn has_step(chain: Steps?, step: Int) -> Bool {
  chain is some(steps) and steps.first <= step < steps.end
}

// Whether a store and another access can only touch the same byte on the same pass. A source is
// borrowed apart from the canvas, so it has no byte that a store can reach.
spec fn never_meet(store: Reach, other: Reach) -> Bool {
  opaque

  other.space is :source(_)
    or (store.space is :memory) != (other.space is :memory)
    or every a: Touch {
      every b: Touch { not meet(store, a, other, b) }
    }
}

spec fn meet(store: Reach, a: Touch, other: Reach, b: Touch) -> Bool {
  store.makes(a) and other.makes(b) and a.at == b.at and (a.row != b.row or a.column != b.column)
}

// Whether a store and another access may touch the same byte in different passes. Two targets may
// overlap, so they're compared by their positions in the canvas.
fn may_collide(a: Reach, b: Reach, grid: Grid) -> Bool {
  proved require a.grid == grid, b.grid == grid
  claim result or never_meet(a, b)

  if b.space is :source(_) or (a.space is :memory) != (b.space is :memory) { return false }
  if a.end <= b.low or b.end <= a.low { return false }
  if not a.is_regular() or not b.is_regular() { return true }
  if a.step != b.step or a.row_step != b.row_step { return true }

  // They move together, as a pixel's channels do. It's enough that each pass steps clear of both.
  low = min(a.origin, b.origin)
  size = max(a.origin + a.size, b.origin + b.size) - low
  is_apart = if grid.rows == 1 {
    size <= a.step.abs()
  } else {
    stays_apart(size, a.step, grid.columns, a.row_step)
      or stays_apart(size, a.row_step, grid.rows, a.step)
  }

  // Two passes that met would be less than `size` apart.
  prove every p: Touch {
    every q: Touch { not is_apart or not meet(a, p, b, q) }
  } by {
    if is_apart and meet(a, p, b, q) {
      (across, down) = (p.column - q.column, p.row - q.row)
      prove -size < across * a.step + down * a.row_step < size
    }
  }

  not is_apart
}

// Whether `count` pieces of `size` bytes that are `step` apart, in lines that are `line_step`
// apart, have no byte in common.
fn stays_apart(size: Int, step: Int, count: Int, line_step: Int) -> Bool {
  size <= step.abs() and (count - 1) * step.abs() + size <= line_step.abs()
}
