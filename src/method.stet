// The four ways to run a cleared loop. Which one it takes depends on what its passes need from each
// other.
import ./batch { Job, Scratch }
import ./byte_tables
import ./chain { find_chain, find_collisions, rows_may_collide }
import ./plan { Plan }
import ./schedule { Steps }
import ./spaces { Spaces }
import ./span { Passes }
import ./sweep
import ./threads

pub type Method =
  // The passes are independent, so each step is done for many of them at once.
  | batch
  // The same, where one byte decides what each pass stores or counts, so that can be looked up.
  | byte_table
  // Rows whose passes need an earlier one run side by side. Holds any steps that collide in a row.
  | sweep(Steps?)
  // A loop on its own, whose passes need an earlier one, takes these steps a pass at a time.
  | chain(Steps)

// Returns none if the rows may depend on each other.
pub fn Method.for_rows(plan: Plan, job: Job) -> Method? {
  budget = plan.cost.budget(job.grid)
  if rows_may_collide(job, budget) { return none }
  colliding = find_collisions(job, budget)
  if colliding is not none or plan.schedule.handing_over is not none { return :sweep(colliding) }
  for_independent_passes(plan, job)
}

pub fn Method.for_simple(plan: Plan, job: Job) -> Method {
  if find_chain(job, plan.cost.budget(job.grid)) is some(steps) { return :chain(steps) }
  for_independent_passes(plan, job)
}

fn for_independent_passes(plan: Plan, job: Job) -> Method {
  if plan.has_byte_table and byte_tables.suits(job) { :byte_table } else { :batch }
}

// The steps that go a pass at a time.
pub fn Method.stepwise(self) -> Steps? {
  if self is :chain(steps) { steps } else { none }
}

// Runs a job, and leaves the fuel that its steps spent in `scratch`. If there's a `part_rows`, a
// byte table's counting may be shared among threads, that many rows at a time.
pub fn Method.run(
  self,
  plan: Plan,
  job: Job,
  part_rows: Passes?,
  edit scratch: Scratch,
  edit spaces: Spaces,
  edit canvas: [u8],
) {
  claim job.spares(old canvas, canvas)

  scratch.begin(job)
  match self {
    :batch if plan.rows is none => scratch.run_row(job, none, edit spaces, edit canvas)
    :batch => scratch.run_rows(job, edit spaces, edit canvas)
    :byte_table => byte_tables.run(job, part_rows, edit scratch, edit spaces, edit canvas)
    :sweep(colliding) => sweep.run(job, colliding, edit scratch, edit spaces, edit canvas)
    :chain(steps) => scratch.run_row(job, steps, edit spaces, edit canvas)
  }
}

// Runs cleared rows, on several threads if it can, and returns the fuel that their steps spent.
pub inline fn Method.share_rows(
  self,
  plan: Plan,
  job: Job,
  part_work: Size,
  edit scratch: Scratch,
  edit spaces: Spaces,
  edit canvas: [u8],
) -> Int {
  claim job.spares(old canvas, canvas)

  part_rows = threads.rows_per_part(job, part_work)
  if part_rows is some(rows) {
    spent = threads.share(
      job,
      rows,
      spaces,
      edit canvas,
      (part, edit own, edit lent, edit stretch) => {
        // A part may be too short for a byte table, though the whole job isn't.
        method = if self is :byte_table { for_independent_passes(plan, part) } else { self }
        method.run(plan, part, none, edit own, edit lent, edit stretch)
      },
    )

    if spent is some(fuel) { return fuel }
  }

  @run(plan, job, part_rows, edit scratch, edit spaces, edit canvas)
  scratch.fuel_spent
}
