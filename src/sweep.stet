// Runs cleared rows whose passes hand a register along, as a dither does, or a byte of their row.
// Each pass has to wait for the one before, but the rows don't wait for each other, so this gives
// each row a lane, and sweeps across them a column at a time.
//
// Fetching one byte from each row would be slow. So an access whose passes adjoin gets a *stage*,
// which is 16 slots that hold the next 16 words of every row.
import cpu/simd512
import ./batch { Job, Scratch }
import ./graph { AccessSize }
import ./lanes {
  Count, Lanes, batch_size, Slot, Tile, Vector, each_vector, get, put, vector_of, vector_size,
}
import ./reach { Reach, pass_begins_row }
import ./reader { Reader }
import ./schedule { Handover, Step, Steps, Transfer }
import ./spaces { Spaces }
import ./span { Pass, Passes }

const stage_bytes = 4 * vector_size

// This bounds the scratch space. Any other accesses go to their buffers on each pass.
const max_stages = 8

// Fewer rows than this are quicker to fetch one by one.
const min_staged_rows = 4

// The columns of a widest access that fill a stage. Stages are filled and emptied between such
// runs.
const run_size = stage_bytes / 4

// An access whose passes are `1 << spacing` bytes apart, and the first slot of its stage.
data Stage { slot: Slot, spacing: Spacing, access: Size, size: AccessSize }

type Spacing = Int where 0 <= it <= 2

inline fn Stage.offset(self, column: Pass) -> Size { (column << @spacing) & (stage_bytes - 1) }

// What's done for each column.
type Move =
  | calculate(Step)
  | extract(Slot, Stage)
  | insert(Slot, Stage)
  | hand_over(Slot, Slot)
  // The position of any other step.
  | other(Size)

// `slot_count` includes the schedule's slots.
data Sweep { moves: List<Move>, stages: List<Stage>, slot_count: Size = 0 }

// A stage moves whole runs of bytes, so the window has to have any that lie between its passes.
spec fn Sweep.suits(self, job: Job) -> Bool {
  every move in @moves {
    if move is :extract(_, stage) | :insert(_, stage) { stage.suits(job) }
  }
}

spec fn Stage.suits(self, job: Job) -> Bool {
  @access < job.reaches.size and job.reaches[@access].is_solid
}

spec fn is_in_grid(tile: Tile, job: Job) -> Bool {
  tile.row + tile.rows <= job.grid.rows and tile.column + tile.columns <= job.grid.columns
}

// Whether each row of the tile has this many bytes in the window.
spec fn has_runs(reach: Reach, tile: Tile, length: Int) -> Bool {
  reach.is_solid
    and tile.row + tile.rows <= reach.grid.rows
    and tile.column < reach.grid.columns
    and length <= (reach.grid.columns - 1 - tile.column) * reach.step + reach.size
}

fn Sweep.new(job: Job, colliding: Steps?) -> Sweep {
  claim result.suits(job)

  steps = job.schedule.steps[..]
  first_store = steps.find_where(step => step.action is :store(..) | :tally(..)) else steps.size
  last_access = steps.find_last_where(step => step.action.transfer() is not none)
  var sweep = Sweep { moves: [], stages: [] }
  for at in job.schedule.first_by_column..steps.size {
    // A stage is filled early or emptied late, so it mustn't pass another access to its bytes.
    collides = colliding is some(found) and found.first <= at < found.end
    move: Move = match steps[at].action {
      :load(transfer) | :store(_, transfer)
        if collides and job.reaches[transfer.access].space is not :source(_) => :other(at)
      :load(transfer)
          if (job.reaches[transfer.access].space is :source(_) or at < first_store)
            and sweep.stage_for(job, transfer, may_skip: true) is some(stage) => {
        :extract(steps[at].out, stage)
      }
      :store(from, transfer)
        if last_access == at and sweep.stage_for(job, transfer, may_skip: false) is some(stage) =>
          :insert(from, stage)
      :compute(..) | :sum(_) | :select(_) => :calculate(steps[at])
      else => :other(at)
    }

    if move is :extract(_, stage) | :insert(_, stage) { sweep.stages.push(stage) }
    sweep.moves.push(move)
  }

  sweep.slot_count = job.schedule.slot_count + sweep.stages.size * vector_size
  sweep.hand_over(job.schedule.handovers.filter(handover => handover.next != handover.slot))
  sweep
}

// A register that takes another's old value gets it through a spare slot, since that may be
// replaced first.
fn Sweep.hand_over(edit self, take handovers: List<Handover>) {
  replaced = Set.of(handovers.map(handover => handover.slot))
  for edit handover in handovers {
    if replaced.has(handover.next) {
      spare = Slot(@slot_count)
      @slot_count += 1
      @moves.push(:hand_over(spare, replace(edit handover.next, spare)))
    }
  }

  for handover in handovers { @moves.push(:hand_over(handover.slot, handover.next)) }
}

// `may_skip` says whether there may be bytes between one pass and the next.
fn Sweep.stage_for(self, job: Job, transfer: Transfer, may_skip: Bool) -> Stage? {
  claim if result is some(stage) { stage.suits(job) }

  if job.grid.rows < min_staged_rows { return none }
  Reach { size, step, is_solid, .. } = job.reaches[transfer.access]
  if @stages.size == max_stages or transfer.route is not :strided(none) { return none }
  if not is_solid or step is not (1 | 2 | 4) { return none }
  if size > step or (size < step and not may_skip) { return none }
  slot = Slot(job.schedule.slot_count + @stages.size * vector_size)
  Stage { slot, spacing: step / 2, access: transfer.access, size }
}

// `colliding` has the steps that may touch the same bytes on different passes.
pub fn run(
  job: Job,
  colliding: Steps?,
  edit scratch: Scratch,
  edit spaces: Spaces,
  edit canvas: [u8],
) {
  claim job.spares(old canvas, canvas)

  (schedule, grid, sweep) = (job.schedule, job.grid, Sweep(job, colliding))
  scratch.make_room(sweep.slot_count)
  for top in 0..grid.rows by batch_size {
    band = Tile { row: top, rows: min(grid.rows - top, batch_size), column: 0, columns: 1 }
    scratch.run_by_step(schedule.by_row(), job, band, edit spaces, edit canvas)
    for handover in schedule.handovers {
      lanes.copy_slot(edit scratch.slots, handover.slot, handover.first, band.rows)
    }

    for column in 0..grid.columns by run_size {
      end = min(column + run_size, grid.columns)
      sweep.fill_stages(job, Tile { ..band, column }, edit scratch.slots, spaces, canvas)
      sweep.run_columns(job, band, column, end, edit scratch, edit spaces, edit canvas)
      sweep.empty_stages(
        job,
        Tile { ..band, column: end - 1 },
        scratch.slots,
        edit spaces,
        edit canvas,
      )
    }
  }
}

// Fills the stages that begin again at the tile's column.
fn Sweep.fill_stages(
  self,
  job: Job,
  tile: Tile,
  edit slots: [Lanes],
  spaces: Spaces,
  canvas: [u8],
) {
  proved require @suits(job), is_in_grid(tile, job)

  for move in @moves {
    if move is :extract(_, stage) and stage.offset(tile.column) == 0 {
      reach = job.reaches[stage.access]
      length = min((job.grid.columns - 1 - tile.column) * reach.step + reach.size, stage_bytes)
      fill_stage(Reader(reach, spaces, canvas), reach, tile, length, edit slots[stage.slot..])
    }
  }
}

// Empties the stages that end at the tile's column.
fn Sweep.empty_stages(
  self,
  job: Job,
  tile: Tile,
  slots: [Lanes],
  edit spaces: Spaces,
  edit canvas: [u8],
) {
  proved require @suits(job), is_in_grid(tile, job)
  claim job.spares(old canvas, canvas)

  for move in @moves {
    :insert(_, stage) = move else continue
    reach = job.reaches[stage.access]
    earlier = stage.offset(tile.column) >> stage.spacing
    length = earlier * reach.step + reach.size
    if length == stage_bytes or tile.column + 1 == job.grid.columns {
      edit buffer = if reach.writes_memory() { spaces.memory[..] } else { canvas }
      first = Tile { ..tile, column: tile.column - earlier }
      empty_stage(edit buffer, reach, first, length, slots[stage.slot..])
    }
  }
}

simd fn Sweep.run_columns(
  self,
  job: Job,
  band: Tile,
  first: Pass,
  end: Passes,
  edit scratch: Scratch,
  edit spaces: Spaces,
  edit canvas: [u8],
) {
  proved require band.columns == 1, band.row + band.rows <= job.grid.rows, end <= job.grid.columns
  claim job.spares(old canvas, canvas)

  simd512.enable()
  rows = band.rows
  for column in first..end {
    for move in @moves {
      match move {
        :calculate(step) => batch.calculate(edit scratch.slots, step, rows)
        :extract(out, stage) => {
          offset = stage.offset(column)
          extract(
            edit scratch.slots,
            out,
            stage.slot + Slot(offset / 4),
            offset % 4,
            stage.size,
            rows,
          )
        }
        :insert(from, stage) => {
          offset = stage.offset(column)
          insert(edit scratch.slots, stage.slot + Slot(offset / 4), from, offset % 4, rows)
        }
        :hand_over(slot, next) => lanes.copy_slot(edit scratch.slots, slot, next, rows)
        :other(at) => run_other(job, at, band, column, edit scratch, edit spaces, edit canvas)
      }
    }
  }
}

fn run_other(
  job: Job,
  at: Size,
  band: Tile,
  column: Pass,
  edit scratch: Scratch,
  edit spaces: Spaces,
  edit canvas: [u8],
) {
  proved require is_in_grid(Tile { ..band, column }, job)
  claim job.spares(old canvas, canvas)

  scratch.run_by_step(
    job.schedule.steps[at..at + 1],
    job,
    Tile { ..band, column },
    edit spaces,
    edit canvas,
  )
}

type ByteInWord = Int where 0 <= it < 4

inline fn extract(
  edit slots: [Lanes],
  out: Slot,
  words: Slot,
  byte: ByteInWord,
  size: AccessSize,
  rows: Count,
) {
  mask = i32.wrap((1 << (8 * size)) - 1)
  each_vector(rows, at => {
    word = get(slots[words], at)
    put(edit slots[out], at, vector_of(k => (word[k] >> (8 * byte)) & mask))
  })
}

// This may spoil the word's later bytes, which are either inserted next or never stored.
inline fn insert(edit slots: [Lanes], words: Slot, from: Slot, byte: ByteInWord, rows: Count) {
  kept = i32((1 << (8 * byte)) - 1)
  each_vector(rows, at => {
    (word, value) = (get(slots[words], at), get(slots[from], at))
    put(edit slots[words], at, vector_of(k => (word[k] & kept) | (value[k] <<% (8 * byte))))
  })
}

type StageLength = Int where 1 <= it <= stage_bytes

// Where a row of the tile begins, and so where the next few do.
inline fn start_of(reach: Reach, tile: Tile, lane: Size, length: StageLength) -> Int {
  proved require has_runs(reach, tile, length), lane < tile.rows
  claim every row in 0..tile.rows - lane { reach.owns(result + row * reach.row_step, length) }

  start = reach.at(tile.row + lane, tile.column)
  prove every row in 0..tile.rows - lane { reach.owns(start + row * reach.row_step, length) } by {
    pass_begins_row(reach, tile.row + lane + row, tile.column, 0)
  }

  start
}

// Reads `length` bytes of each of the tile's rows.
simd fn fill_stage(
  from: Reader,
  reach: Reach,
  tile: Tile,
  length: StageLength,
  edit stage: [Lanes],
) {
  require stage.size >= vector_size
  proved require from.is_for(reach)
  proved require has_runs(reach, tile, length)

  simd512.enable()
  for lane in 0..tile.rows by vector_size {
    var square = [[i32(0); vector_size]; vector_size]
    start = start_of(reach, tile, lane, length)
    if length == stage_bytes and lane + vector_size <= tile.rows {
      for row in 0..vector_size {
        from.prefetch(start +% row *% reach.row_step +% 2 * stage_bytes)
        bytes = from.bytes(start + row * reach.row_step, stage_bytes)
        for k in 0..vector_size { square[row][k] = i32.wrap(bytes.load_le32(4 * k)) }
      }
    } else {
      var padded = [[u8(0); stage_bytes]; vector_size]
      for row in 0..min(tile.rows - lane, vector_size) {
        padded[row][..length].copy_from(from.bytes(start + row * reach.row_step, length))
      }

      for row in 0..vector_size {
        for k in 0..vector_size { square[row][k] = i32.wrap(padded[row].load_le32(4 * k)) }
      }
    }

    words = transposed(square)
    for word in 0..vector_size { put(edit stage[word], lane, words[word]) }
  }
}

// Writes `length` bytes of each of the tile's rows.
simd fn empty_stage(
  edit buffer: [u8],
  reach: Reach,
  tile: Tile,
  length: StageLength,
  stage: [Lanes],
) {
  require stage.size >= vector_size
  proved require has_runs(reach, tile, length)
  claim reach.spares(old buffer, buffer)

  simd512.enable()
  for lane in 0..tile.rows by vector_size {
    invariant reach.spares(old buffer, buffer)

    var words = [[i32(0); vector_size]; vector_size]
    for word in 0..vector_size { words[word] = get(stage[word], lane) }
    square = transposed(words)
    start = start_of(reach, tile, lane, length)
    if length == stage_bytes and lane + vector_size <= tile.rows {
      for row in 0..vector_size {
        buffer.prefetch(start + row * reach.row_step + 2 * stage_bytes)
        edit bytes = buffer[start + row * reach.row_step..][..stage_bytes]
        for k in 0..vector_size { bytes.store_le32(4 * k, u32.wrap(square[row][k])) }
      }
    } else {
      var padded = [[u8(0); stage_bytes]; vector_size]
      for row in 0..vector_size {
        for k in 0..vector_size { padded[row].store_le32(4 * k, u32.wrap(square[row][k])) }
      }

      for row in 0..min(tile.rows - lane, vector_size) {
        buffer[start + row * reach.row_step..][..length].copy_from(padded[row][..length])
      }
    }
  }
}

type Square = [Vector; vector_size]

inline fn transposed(square: Square) -> Square {
  interleaved(interleaved(interleaved(interleaved(square))))
}

// Shuffles the top half of the rows with the bottom half, as one does two halves of a deck of
// cards.
inline fn interleaved(square: Square) -> Square {
  half = vector_size / 2
  var result = [[i32(0); vector_size]; vector_size]
  for row in 0..half {
    (top, bottom) = (square[row], square[row + half])
    for k in 0..vector_size {
      result[2 * row][k] = if k % 2 == 0 { top[k / 2] } else { bottom[k / 2] }
    }

    for k in 0..vector_size {
      result[2 * row + 1][k] = if k % 2 == 0 { top[half + k / 2] } else { bottom[half + k / 2] }
    }
  }

  result
}
