// Estimates how many cache lines a cleared loop has to fetch. On a large picture, each takes far
// longer than any arithmetic does.
import ./batch { Job }
import ./graph { Node }
import ./lanes { batch_size }
import ./plan { Plan }
import ./span { Span, anything }
import ./transfer { cache_line }

// The processor fetches ahead of an access that moves by no more than a pixel's bytes.
const max_foreseen_pace = 4

// Returns a count for each access. `spans` are those that cleared the job.
pub fn count_lines(plan: Plan, job: Job, spans: [Span], is_sweep: Bool) -> List<Int> {
  (grid, paces) = (job.grid, find_paces(plan, job, spans))
  passes = grid.rows * grid.columns
  List.filled_by(job.reaches.size, number => {
    (access, reach) = (job.schedule.accesses[number], job.reaches[number])
    pace = match access.route {
      // A sweep goes to another row for each pass.
      _ if is_sweep => cache_line
      :strided(_) => min(reach.step.abs(), cache_line)
      :indexed(..) => paces[access.place.column]
      :scattered(..) => cache_line
    }

    moves = if access.place.starts_row or pace <= max_foreseen_pace { 0 } else { grid.columns - 1 }
    lines = grid.rows * (1 + moves * pace / cache_line)

    // A batch can't fetch more lines than a small table has.
    min(lines, passes.ceil_div(batch_size) * (reach.end - reach.low).ceil_div(cache_line))
  })
}

// For each node that has a span, the most that it moves on a pass, or a cache line if that's less.
fn find_paces(plan: Plan, job: Job, spans: [Span]) -> List<Int> {
  var paces = List.filled(plan.value_count, cache_line)
  for at, id in plan.bounded {
    // A value that may wrap may jump.
    if spans[id] == anything { continue }
    pace = if plan.bounded_nodes[at] is some(node) {
      pace_of(node, paces, spans)
    } else {
      Int(job.planes[id].step).abs()
    }

    paces[id] = min(pace, cache_line)
  }

  paces
}

fn pace_of(node: Node, paces: [Int], spans: [Span]) -> Int {
  :compute(operation, left, right) = node else return cache_line
  match operation {
    :add | :sub => paces[left] + paces[right]
    :min | :max => max(paces[left], paces[right])
    _ if spans[right].low != spans[right].high => cache_line
    :mul => paces[left] * Int(spans[right].low).abs()
    :div | :shr => paces[left]
    :ushr if spans[left].low >= 0 => paces[left]
    else => cache_line
  }
}
