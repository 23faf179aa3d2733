// Runs a cleared loop whose passes each depend on just one byte of a source, as a tone curve or a
// histogram does. The steps are run once for each of the 256 bytes, and the rest is a table.
import parallel
import cpu/simd512
import ./batch { Job, Scratch }
import ./graph { Value }
import ./lanes { Lanes }
import ./reach { Grid, Reach }
import ./reader { Reader }
import ./schedule { Action, Schedule, Transfer }
import ./spaces { Spaces }
import ./span { Passes }
import ./transfer { add_to_bytes, cache_line }

// With fewer passes than this, it isn't worth making a table.
const min_passes = 1024

// Whether the first step loads a byte, and the last stores or counts what the others make of it.
pub fn has_byte_table(schedule: Schedule, values: [Value]) -> Bool {
  steps = schedule.steps[..]
  if steps.size < 2 or schedule.first_by_pass > 0 or not schedule.handovers.is_empty() {
    return false
  }

  steps[0].action is :load(first)
    and is_row_of_bytes(schedule, first)
    and schedule.accesses[first.access].place.space is :source(_)
    and steps[1..steps.size - 1].all(step => match step.action {
      :compute(..) | :sum(_) | :select(..) => true
      :load(Transfer { access, route: :indexed(..), .. }) => {
        values[schedule.accesses[access].place.row].scope is :fixed
      }
      else => false
    })
    and schedule.outcomes.all(outcome => outcome.slot is none)
    and match steps[steps.size - 1].action {
      :store(_, last) => is_row_of_bytes(schedule, last)
      :tally(_, last) => last.route is :indexed(..)
      else => false
    }
}

fn is_row_of_bytes(schedule: Schedule, way: Transfer) -> Bool {
  way.route is :strided(none) and schedule.accesses[way.access].place.size == 1
}

// Whether a loop that has a byte table is long enough for it, and goes through bytes that adjoin.
pub fn suits(job: Job) -> Bool {
  steps = job.schedule.steps[..]
  job.grid.columns >= min_passes.ceil_div(job.grid.rows)
    and adjoins(job.reaches[transfer_of(steps[0].action).access])
    and (steps[steps.size - 1].action is not :store(_, last) or adjoins(job.reaches[last.access]))
}

fn adjoins(reach: Reach) -> Bool { reach.is_solid and reach.step == 1 }

fn transfer_of(action: Action) -> Transfer {
  action.transfer() else panic("the first and last steps are accesses")
}

// If there's a `part_rows`, threads count that many rows at a time.
pub fn run(
  job: Job,
  part_rows: Passes?,
  edit scratch: Scratch,
  edit spaces: Spaces,
  edit canvas: [u8],
) {
  require suits(job)
  claim job.spares(old canvas, canvas)

  steps = job.schedule.steps[..]
  (first, last) = (transfer_of(steps[0].action), steps[steps.size - 1].action)
  scratch.run_on_every_byte(job, steps[0].out, steps[1..steps.size - 1], edit spaces, edit canvas)

  (reach, to) = (job.reaches[first.access], job.reaches[transfer_of(last).access])
  from = Reader.of_source(reach, spaces.sources)
  edit buffer = if to.writes_memory() { spaces.memory[..] } else { canvas }
  match last {
    :store(slot, _) => map_rows(from, reach, scratch.slots[slot], job.grid, edit buffer, to)
    :tally(amounts, Transfer { route: :indexed(columns, _), .. }) => {
      for byte, count in count_in_parts(from, reach, job.grid, part_rows) {
        at = to.at(0, 0) + to.across(scratch.slots[columns][byte])
        add_to_bytes(edit buffer, at, to.size, scratch.slots[amounts][byte] *% count)
      }
    }
    else => panic("the last step is a store or a tally")
  }
}

const chunk_size = 64

// A row of up to this many bytes ends before the processor has begun to fetch ahead by itself.
const short_row = 1024

type Chunk = [u8; chunk_size]

simd fn map_rows(
  from: Reader,
  reach: Reach,
  results: Lanes,
  grid: Grid,
  edit buffer: [u8],
  to: Reach,
) {
  proved require from.is_for(reach)
  proved require reach.grid == grid, to.grid == grid, adjoins(reach), adjoins(to)
  claim to.spares(old buffer, buffer)

  simd512.enable()
  var table = [[u8(0); chunk_size]; 4]
  for part in 0..4 {
    for k in 0..chunk_size { table[part][k] = u8.wrap(results[part * chunk_size + k]) }
  }

  for row in 0..grid.rows {
    input = from.bytes(reach.at(row, 0), grid.columns)
    if grid.columns <= short_row {
      for at in 0..grid.columns by cache_line {
        buffer.prefetch(to.origin + (row + 8) * to.row_step + at)
      }
    }

    edit output = buffer[to.at(row, 0)..][..grid.columns]
    var at: Size = 0
    while at + chunk_size <= input.size {
      var chunk = [u8(0); chunk_size]
      for k in 0..chunk_size { chunk[k] = input[at + k] }
      mapped = look_up(table, chunk)
      for k in 0..chunk_size { output[at + k] = mapped[k] }
      at += chunk_size
    }

    for k in at..input.size { output[k] = u8.wrap(results[input[k]]) }
  }
}

// A table of 64 bytes is read by a shuffle, so this reads all four parts and chooses among them.
inline fn look_up(table: [Chunk; 4], chunk: Chunk) -> Chunk {
  (first, second, third, fourth) = (table[0], table[1], table[2], table[3])
  var found = [u8(0); chunk_size]
  for k in 0..chunk_size {
    at = Int(chunk[k] % chunk_size)
    (a, b, c, d) = (first[at], second[at], third[at], fourth[at])
    low = if chunk[k] & 64 == 0 { a } else { b }
    high = if chunk[k] & 64 == 0 { c } else { d }
    found[k] = if chunk[k] < 128 { low } else { high }
  }

  found
}

fn count_in_parts(from: Reader, reach: Reach, grid: Grid, part_rows: Passes?) -> [i32; 256] {
  proved require from.is_for(reach)
  proved require reach.grid == grid, adjoins(reach)

  rows = part_rows else return count_rows(from, reach, grid, 0, grid.rows)
  parts = parallel.filled_by(grid.rows.ceil_div(rows), part => {
    count_rows(from, reach, grid, part * rows, min((part + 1) * rows, grid.rows))
  })

  var counts = [i32(0); 256]
  for part in parts {
    for byte in 0..256 { counts[byte] = counts[byte] +% part[byte] }
  }

  counts
}

const table_count = 8

// The counts wrap, as those in a routine's bytes do.
fn count_rows(from: Reader, reach: Reach, grid: Grid, top: Size, bottom: Size) -> [i32; 256] {
  proved require from.is_for(reach)
  proved require reach.grid == grid, adjoins(reach), bottom <= grid.rows

  // Nearby bytes are often equal, and each would wait for the last if they shared a table.
  var tables = [[i32(0); 256 + 16]; table_count]
  for row in top..bottom {
    input = from.bytes(reach.at(row, 0), grid.columns)
    var at: Size = 0
    while at + 16 <= input.size {
      for k in 0..16 {
        tables[k % table_count][input[at + k]] = tables[k % table_count][input[at + k]] +% 1
      }

      at += 16
    }

    for byte in input[at..] { tables[0][byte] = tables[0][byte] +% 1 }
  }

  var counts = [i32(0); 256]
  for table in tables {
    for byte in 0..256 { counts[byte] = counts[byte] +% table[byte] }
  }

  counts
}
