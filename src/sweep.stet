// Runs cleared rows whose passes hand a register along, as a dither does. Each pass has to wait for
// the one before, but the rows don't wait for each other, so this gives each row a lane, and sweeps
// across them a column at a time.
//
// Fetching one byte from each row would be slow. So an access whose passes adjoin gets a *stage*,
// which is 16 slots that hold the next 16 words of every row.
import cpu/simd512
import ./batch { Job, Scratch }
import ./clearance { Reach }
import ./graph { AccessSize }
import ./lanes {
  Count, Lanes, Slot, Tile, Vector, batch_size, each_vector, get, put, vector_of, vector_size,
}
import ./schedule { Step, Transfer }
import ./spaces { Spaces }

const stage_bytes = 4 * vector_size

// This bounds the scratch space. Any other accesses go to their buffers on each pass.
const max_stages = 8

// Returns the first slot of each step's stage, if it has one.
fn give_stages(job: Job) -> List<Slot?> {
  steps = job.schedule.by_pass()
  first_store = steps.find_where(step => step.action is :store(..) | :tally(..)) else steps.size
  last_access = steps.find_last_where(step => step.action.transfer() is not none)
  var stages = List<Slot?>(), count = 0
  for at, step in steps {
    // A stage is filled early or emptied late, so it mustn't pass another access to its bytes.
    is_staged = count < max_stages and match step.action {
      :load(Transfer { access, space, size, route: :strided(none) }) => {
        step_size = job.reaches[access].step
        step_size is 1 | 2 | 4 and size <= step_size and (space is :source(_) or at < first_store)
      }
      :store(_, Transfer { access, size, route: :strided(none), .. }) => {
        size != 3 and job.reaches[access].step == size and last_access == at
      }
      else => false
    }

    stages.push(if is_staged { job.schedule.slot_count + count * vector_size } else { none })
    count += Int(is_staged)
  }

  stages
}

pub fn run(job: Job, edit scratch: Scratch, edit spaces: Spaces, edit canvas: [u8]) {
  schedule = job.schedule
  stages = give_stages(job)
  scratch.make_room(schedule.slot_count + stages.count(stage => stage is not none) * vector_size)
  for top in 0..job.grid.rows by batch_size {
    band = Tile { row: top, rows: min(job.grid.rows - top, batch_size), column: 0, columns: 1 }
    scratch.run_by_step(schedule.by_row(), job, band, edit spaces, edit canvas)
    sweep_band(job, stages, band, edit scratch, edit spaces, edit canvas)
  }
}

simd fn sweep_band(
  job: Job,
  stages: [Slot?],
  band: Tile,
  edit scratch: Scratch,
  edit spaces: Spaces,
  edit canvas: [u8],
) {
  simd512.enable()
  (schedule, rows) = (job.schedule, band.rows)
  steps = schedule.by_pass()
  for handover in schedule.handovers {
    lanes.copy_slot(edit scratch.slots, handover.slot, handover.first, rows)
  }

  for column in 0..job.grid.columns {
    tile = Tile { ..band, column }
    if not schedule.by_column().is_empty() {
      scratch.run_by_step(schedule.by_column(), job, tile, edit spaces, edit canvas)
    }

    for at, step in steps {
      match (step.action, stages[at]) {
        (:load(Transfer { access, space, size, .. }), some(stage)) => {
          reach = job.reaches[access]
          offset = column * reach.step % stage_bytes
          if offset == 0 {
            length = min((job.grid.columns - 1 - column) * reach.step + size, stage_bytes)
            fill_stage(
              spaces.buffer(space, canvas),
              reach,
              tile,
              length,
              edit scratch.slots[stage..],
            )
          }

          extract(edit scratch.slots, step.out, stage + offset / 4, offset % 4, size, rows)
        }
        (:store(from, Transfer { access, space, size, .. }), some(stage)) => {
          offset = column * size % stage_bytes
          insert(edit scratch.slots, stage + offset / 4, from, offset % 4, rows)
          if offset + size == stage_bytes or column + 1 == job.grid.columns {
            edit buffer = if space is :memory { spaces.memory[..] } else { canvas }
            first = Tile { ..band, column: column - offset / size }
            empty_stage(
              edit buffer,
              job.reaches[access],
              first,
              offset + size,
              scratch.slots[stage..],
            )
          }
        }
        else => if not batch.calculate(edit scratch.slots, step, job.planes, tile) {
          scratch.run_by_step(steps[at..at + 1], job, tile, edit spaces, edit canvas)
        }
      }
    }

    for handover in schedule.handovers {
      if handover.next != handover.slot {
        lanes.copy_slot(edit scratch.slots, handover.slot, handover.next, rows)
      }
    }
  }
}

type ByteInWord = Int where 0 <= it < 4

inline fn extract(
  edit slots: [Lanes],
  out: Slot,
  words: Slot,
  byte: ByteInWord,
  size: AccessSize,
  rows: Count,
) {
  mask = i32.wrap((1 << (8 * size)) - 1)
  each_vector(rows, at => {
    word = get(slots[words], at)
    put(edit slots[out], at, vector_of(k => (word[k] >> (8 * byte)) & mask))
  })
}

// This may spoil the word's later bytes, which are either inserted next or never stored.
inline fn insert(edit slots: [Lanes], words: Slot, from: Slot, byte: ByteInWord, rows: Count) {
  kept = i32((1 << (8 * byte)) - 1)
  each_vector(rows, at => {
    (word, value) = (get(slots[words], at), get(slots[from], at))
    put(edit slots[words], at, vector_of(k => (word[k] & kept) | (value[k] <<% (8 * byte))))
  })
}

type StageLength = Int where 1 <= it <= stage_bytes

inline fn start_of(reach: Reach, tile: Tile, row: Size) -> Int {
  reach.origin + (tile.row + row) * reach.row_step + tile.column * reach.step
}

// Reads `length` bytes of each of the tile's rows.
simd fn fill_stage(
  buffer: [u8],
  reach: Reach,
  tile: Tile,
  length: StageLength,
  edit stage: [Lanes],
) {
  require stage.size >= vector_size

  simd512.enable()
  for lane in 0..tile.rows by vector_size {
    var square = [[i32(0); vector_size]; vector_size]
    start = start_of(reach, tile, lane)
    if length == stage_bytes and lane + vector_size <= tile.rows {
      for row in 0..vector_size {
        bytes = buffer[start + row * reach.row_step..][..stage_bytes]
        buffer.prefetch(start + row * reach.row_step + 2 * stage_bytes)
        for k in 0..vector_size { square[row][k] = i32.wrap(bytes.load_le32(4 * k)) }
      }
    } else {
      var padded = [[u8(0); stage_bytes]; vector_size]
      for row in 0..min(tile.rows - lane, vector_size) {
        padded[row][..length].copy_from(buffer[start + row * reach.row_step..][..length])
      }

      for row in 0..vector_size {
        for k in 0..vector_size { square[row][k] = i32.wrap(padded[row].load_le32(4 * k)) }
      }
    }

    words = transposed(square)
    for word in 0..vector_size { put(edit stage[word], lane, words[word]) }
  }
}

// Writes `length` bytes of each of the tile's rows.
simd fn empty_stage(
  edit buffer: [u8],
  reach: Reach,
  tile: Tile,
  length: StageLength,
  stage: [Lanes],
) {
  require stage.size >= vector_size

  simd512.enable()
  for lane in 0..tile.rows by vector_size {
    var words = [[i32(0); vector_size]; vector_size]
    for word in 0..vector_size { words[word] = get(stage[word], lane) }
    square = transposed(words)
    start = start_of(reach, tile, lane)
    if length == stage_bytes and lane + vector_size <= tile.rows {
      for row in 0..vector_size {
        buffer.prefetch(start + row * reach.row_step + 2 * stage_bytes)
        edit bytes = buffer[start + row * reach.row_step..][..stage_bytes]
        for k in 0..vector_size { bytes.store_le32(4 * k, u32.wrap(square[row][k])) }
      }
    } else {
      var padded = [[u8(0); stage_bytes]; vector_size]
      for row in 0..vector_size {
        for k in 0..vector_size { padded[row].store_le32(4 * k, u32.wrap(square[row][k])) }
      }

      for row in 0..min(tile.rows - lane, vector_size) {
        buffer[start + row * reach.row_step..][..length].copy_from(padded[row][..length])
      }
    }
  }
}

type Square = [Vector; vector_size]

inline fn transposed(square: Square) -> Square {
  interleaved(interleaved(interleaved(interleaved(square))))
}

// Shuffles the top half of the rows with the bottom half, as one does two halves of a deck of
// cards.
inline fn interleaved(square: Square) -> Square {
  half = vector_size / 2
  var result = [[i32(0); vector_size]; vector_size]
  for row in 0..half {
    (top, bottom) = (square[row], square[row + half])
    for k in 0..vector_size {
      result[2 * row][k] = if k % 2 == 0 { top[k / 2] } else { bottom[k / 2] }
    }

    for k in 0..vector_size {
      result[2 * row + 1][k] = if k % 2 == 0 { top[half + k / 2] } else { bottom[half + k / 2] }
    }
  }

  result
}
