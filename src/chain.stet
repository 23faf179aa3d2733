// Finds the steps of a cleared loop that depend on earlier passes, through a register or through
// bytes. Those have to run a pass at a time, and the steps before and after them needn't. Rows can
// only be cleared together if none depends on another.
//
// A store and an access *collide* if they touch the same byte. That may be *in a row*, on two of
// its passes, or *across rows*. It's harmless on a single pass, whose steps always keep their
// order.
import ./batch { Job }
import ./reach { Grid, Reach, Touch }
import ./schedule { Access, Steps }

// Returns none if a row's passes are independent. A chain includes any steps that lie between two
// dependent ones, so the steps of one pass always keep their order.
pub fn find_chain(job: Job, budget: Int) -> Steps? {
  claim orders(result, job)
  claim if job.schedule.handing_over is some(handing) {
    result is some(chain) and chain.first <= handing.first and handing.end <= chain.end
  }

  colliding = find_collisions(job, budget) else return job.schedule.handing_over
  colliding.including(job.schedule.handing_over)
}

// Returns the steps that may depend on another pass of their row through bytes, or none if no step
// can. It compares at most `budget` pairs of accesses, and if there are more, takes them all to
// collide.
pub fn find_collisions(job: Job, budget: Int) -> Steps? {
  claim orders(result, job)
  claim result is not some(steps) or steps.first < steps.end

  accesses = job.schedule.accesses[..]
  if count_pairs(accesses) > budget { return every_access(accesses) }
  compare_pairs(job, :in_row, (_, _) => {})
}

// Whether a row may touch a byte that another stores. It's taken to if there are more than `budget`
// pairs of accesses to compare.
pub fn rows_may_collide(job: Job, budget: Int) -> Bool {
  claim result or every i in 0..job.schedule.accesses.size {
    every j in 0..job.schedule.accesses.size { keeps_rows_apart(job, i, j) }
  }

  count_pairs(job.schedule.accesses) > budget
    or compare_pairs(job, :across_rows, (_, _) => {}) is not none
}

// Returns the accesses that may depend on another pass of a single row, for a report. It compares
// every pair, whatever that costs.
pub fn colliding_accesses(job: Job) -> List<Access> {
  accesses = job.schedule.accesses[..]
  var collides = accesses.map(_ => false)
  _ = compare_pairs(job, :in_row, (store, other) => {
    collides[store] = true
    collides[other] = true
  })

  List.filled_by(accesses.size, at => at).filter(at => collides[at]).map(at => accesses[at])
}

type Collision = in_row | across_rows

fn count_pairs(accesses: [Access]) -> Int {
  accesses.count(access => access.kind is not :load) * accesses.size
}

// Compares each store with each access. Calls `note` with the positions of those that may collide
// in this way, and returns their steps. Across rows it stops at the first, which settles the
// matter.
inline fn compare_pairs(job: Job, kind: Collision, note: fn(Size, Size)) -> Steps? {
  claim every i in 0..job.schedule.accesses.size {
    every j in 0..job.schedule.accesses.size { accounts_for(result, job, kind, i, j) }
  }

  claim result is not some(steps) or steps.first < steps.end

  (accesses, grid) = (job.schedule.accesses[..], job.grid)
  var found: Steps? = none
  for i, store in accesses {
    if store.kind is :load { continue }
    for j, other in accesses {
      invariant every done in 0..j { accounts_for(found, job, kind, i, done) }

      if matters(kind, other, is_itself: i == j)
          and may_collide(kind, job.reaches[i], job.reaches[j], grid) {
        note(i, j)
        (some(a), some(b)) = (store.step, other.step) else panic("only an unused load has no step")
        found = Steps { first: min(a, b), end: max(a, b) + 1 }.including(found)
        if kind is :across_rows { return found }
      }
    }
  }

  found
}

// Whether a store's collision with an access could change a result. These are all the exceptions.
inline fn matters(kind: Collision, other: Access, is_itself: Bool) -> Bool {
  // A load whose value isn't used is never made.
  if other.step is none { return false }
  match kind {
    // One step takes a row's passes in order, and a load that starts a row comes before them all.
    :in_row => not is_itself and not other.place.starts_row
    // Rows may run in any order, so a store could overwrite itself wrongly. A tally only adds.
    :across_rows => not is_itself or other.kind is :store
  }
}

inline fn may_collide(kind: Collision, store: Reach, other: Reach, grid: Grid) -> Bool {
  proved require store.grid == grid, other.grid == grid

  match kind {
    :in_row => may_collide_in_row(store, other, grid)
    :across_rows => may_collide_across_rows(store, other, grid)
  }
}

fn every_access(accesses: [Access]) -> Steps? {
  claim every access in accesses { access.step is not some(step) or has_step(result, step) }
  claim result is not some(steps) or steps.first < steps.end

  var chain: Steps? = none
  for access in accesses {
    if access.step is some(step) {
      chain = Steps { first: step, end: step + 1 }.including(chain)
    }
  }

  chain
}

// Whether the chain has both steps, wherever a store and an access can collide in a row. It leaves
// out an access that collides with itself, and a load that comes before the row's passes.
spec fn orders(chain: Steps?, job: Job) -> Bool {
  every i in 0..job.schedule.accesses.size {
    every j in 0..job.schedule.accesses.size { orders_pair(chain, job, i, j) }
  }
}

spec fn orders_pair(chain: Steps?, job: Job, i: Int, j: Int) -> Bool {
  store = job.schedule.accesses.get(i) else return true
  other = job.schedule.accesses.get(j) else return true
  a = store.step else return true
  b = other.step else return true
  store.kind is :load
    or i == j
    or other.place.starts_row
    or (has_step(chain, a) and has_step(chain, b))
    or (i < job.reaches.size
      and j < job.reaches.size
      and never_collide_in_row(job.reaches[i], job.reaches[j]))
}

// It leaves out a tally that collides with itself, and a load whose value isn't used.
spec fn keeps_rows_apart(job: Job, i: Int, j: Int) -> Bool {
  store = job.schedule.accesses.get(i) else return true
  other = job.schedule.accesses.get(j) else return true
  store.kind is :load
    or (i == j and store.kind is :tally)
    or other.step is none
    or (i < job.reaches.size
      and j < job.reaches.size
      and never_collide_across_rows(job.reaches[i], job.reaches[j]))
}

spec fn accounts_for(found: Steps?, job: Job, kind: Collision, i: Int, j: Int) -> Bool {
  match kind {
    :in_row => orders_pair(found, job, i, j)
    :across_rows => found is not none or keeps_rows_apart(job, i, j)
  }
}

spec fn has_step(chain: Steps?, step: Int) -> Bool {
  chain is some(steps) and steps.first <= step < steps.end
}

// Whether a store and another access never touch the same byte on different passes of a row.
spec fn never_collide_in_row(store: Reach, other: Reach) -> Bool {
  opaque

  every a: Touch {
    every b: Touch {
      not collide(store, a, other, b) or a.row != b.row or a.column == b.column
    }
  }
}

// The same for different rows.
spec fn never_collide_across_rows(store: Reach, other: Reach) -> Bool {
  opaque

  every a: Touch {
    every b: Touch { not collide(store, a, other, b) or a.row == b.row }
  }
}

// A source is borrowed apart from the canvas, so it has no byte that a store can reach.
spec fn collide(store: Reach, a: Touch, other: Reach, b: Touch) -> Bool {
  other.space is not :source(_)
    and (store.space is :memory) == (other.space is :memory)
    and store.makes(a)
    and other.makes(b)
    and a.at == b.at
}

// Two targets may overlap, so they're compared by their positions in the canvas.
fn is_elsewhere(store: Reach, other: Reach) -> Bool {
  other.space is :source(_)
    or (store.space is :memory) != (other.space is :memory)
    or store.end <= other.low
    or other.end <= store.low
}

// Where the bytes of an access's first row of passes begin and end.
fn first_row(reach: Reach, grid: Grid) -> (Int, Int) {
  travel = (grid.rows - 1) * reach.row_step
  (reach.low - min(travel, 0), reach.end - max(travel, 0))
}

proof fn row_follows_first(reach: Reach, touch: Touch) {
  require reach.makes(touch)

  spec first = first_row(reach, reach.grid)
  claim first.0 <= touch.at - touch.row * reach.row_step < first.1

  prove reach.is_inside(0, touch.column, touch.down)
  prove reach.is_inside(reach.grid.rows - 1, touch.column, touch.down)
}

// Whether a store and another access may touch the same byte on different passes of a row.
fn may_collide_in_row(a: Reach, b: Reach, grid: Grid) -> Bool {
  proved require a.grid == grid, b.grid == grid
  claim result or never_collide_in_row(a, b)

  if is_elsewhere(a, b) { return false }
  if a.row_step != b.row_step { return true }
  ((a_low, a_end), (b_low, b_end)) = (first_row(a, grid), first_row(b, grid))
  if a_end <= b_low or b_end <= a_low {
    prove every p: Touch {
      every q: Touch { not collide(a, p, b, q) or p.row != q.row }
    } by {
      if collide(a, p, b, q) {
        row_follows_first(a, p)
        row_follows_first(b, q)
      }
    }

    return false
  }

  if not a.is_regular() or not b.is_regular() or a.step != b.step { return true }

  // They move together, as a pixel's channels do. It's enough that each pass steps clear of both.
  size = joint_size(a, b, b.origin - a.origin)

  prove every p: Touch {
    every q: Touch {
      size > a.step.abs() or not collide(a, p, b, q) or p.row != q.row or p.column == q.column
    }
  } by {
    // Two passes that collided would be less than `size` apart.
    if collide(a, p, b, q) and p.row == q.row {
      prove -size < (p.column - q.column) * a.step < size
    }
  }

  size > a.step.abs()
}

// The bytes from the start of two accesses to their end, if `b` begins `gap` after `a`.
fn joint_size(a: Reach, b: Reach, gap: Int) -> Int { max(a.size, gap + b.size) - min(gap, 0) }

// Whether a store and another access may touch the same byte in different rows.
fn may_collide_across_rows(a: Reach, b: Reach, grid: Grid) -> Bool {
  proved require a.grid == grid, b.grid == grid
  claim result or never_collide_across_rows(a, b)

  if is_elsewhere(a, b) { return false }
  a.row_step != b.row_step or not (keep_to_stretches(a, b, grid) or keep_to_stripes(a, b, grid))
}

// Whether each row has one stretch of the buffer for both accesses, or else one's rows fall between
// the other's, as with two tiles of a sheet.
fn keep_to_stretches(a: Reach, b: Reach, grid: Grid) -> Bool {
  proved require a.grid == grid, b.grid == grid, a.row_step == b.row_step
  claim not result or never_collide_across_rows(a, b)

  ((a_low, a_end), (b_low, b_end)) = (first_row(a, grid), first_row(b, grid))
  spacing = a.row_step.abs()
  if spacing == 0 { return false }
  rows_later = (b_low - a_low).floor_div(spacing)
  is_together = max(a_end, b_end) - min(a_low, b_low) <= spacing
  is_between =
    a_end <= b_low - rows_later * spacing and b_end - rows_later * spacing <= a_low + spacing
  prove every p: Touch {
    every q: Touch {
      not (is_together or is_between) or not collide(a, p, b, q) or p.row == q.row
    }
  } by {
    if collide(a, p, b, q) {
      row_follows_first(a, p)
      row_follows_first(b, q)
      down = if a.row_step > 0 { p.row - q.row } else { q.row - p.row }
      prove b_low - a_end < down * spacing < b_end - a_low
    }
  }

  is_together or is_between
}

// Whether each row has a stripe of its own, as it does if its passes go down a picture.
fn keep_to_stripes(a: Reach, b: Reach, grid: Grid) -> Bool {
  proved require a.grid == grid, b.grid == grid, a.row_step == b.row_step
  claim not result or never_collide_across_rows(a, b)

  line = max(a.step.abs(), b.step.abs())
  if line == 0 or not (moves_by_lines(a, line) and moves_by_lines(b, line)) { return false }
  lines_later = (b.origin - a.origin + line / 2).floor_div(line)
  size = joint_size(a, b, b.origin - a.origin - lines_later * line)
  is_apart = stays_apart(size, a.row_step, grid.rows, line)
  prove every p: Touch {
    every q: Touch { not is_apart or not collide(a, p, b, q) or p.row == q.row }
  } by {
    if is_apart and collide(a, p, b, q) {
      lines = p.column * a.step.sign() - q.column * b.step.sign() - lines_later
      pieces_stay_apart(size, a.row_step, grid.rows, line, p.row - q.row, lines)
    }
  }

  is_apart
}

fn moves_by_lines(reach: Reach, line: Int) -> Bool {
  reach.is_regular() and (reach.step == 0 or reach.step.abs() == line)
}

// Whether `count` pieces of `size` bytes that are `step` apart, in lines that are `line_step`
// apart, have no byte in common.
fn stays_apart(size: Int, step: Int, count: Int, line_step: Int) -> Bool {
  size <= step.abs() and (count - 1) * step.abs() + size <= line_step.abs()
}

// A piece that's `along` further in its line, and `lines` lines on, is only near if `along` is 0.
proof fn pieces_stay_apart(
  size: Int,
  step: Int,
  count: Int,
  line_step: Int,
  along: Int,
  lines: Int,
) {
  require stays_apart(size, step, count, line_step), -count < along < count
  require -size < lines * line_step + along * step < size
  claim along == 0
}
