// Rewrites a simple loop, or a loop of rows around one, as its routine is loaded, in a form that's
// quick to check and run.
import ./bytecode { Program }
import ./byte_tables { has_byte_table }
import ./cost { Cost }
import ./graph { Graph, Id, Node, Value }
import ./meaning { has_its_shape, has_its_spans }
import ./refinement { refine }
import ./report { Reason }
import ./schedule { Schedule, are_accesses }
import ./span { Span }
import ./translation { Allowance, Body, Carry, Origin, Rows, min_passes, translate, translate_rows }
import ./tuning { LoneRow }
import ./usage { Usage }

// The two ways that a loop might be cleared. One whose rows are short may have both.
pub data LoopPlans {
  as_rows: Box<Plan>? = none,
  // This takes all its passes as a single row, with any loops inside it unrolled.
  as_simple: Box<Plan>? = none,
}

pub fn LoopPlans.is_empty(self) -> Bool { @as_rows is none and @as_simple is none }

// How the loop would run if it were a row on its own, going by the plan that's tried first.
fn LoopPlans.lone_row(self) -> LoneRow {
  if @as_rows is some(plan) { return LoneRow.planned(plan.schedule) }
  if @as_simple is some(plan) { LoneRow.planned(plan.schedule) } else { :checked }
}

// Each row is the `for` at `inner`, whose passes go from `start` up to `limit`. The nodes before
// `counted_by` are enough to find those. `most_fuel` is for a row, apart from its passes.
pub data RowPlan {
  inner: Size,
  start: Id,
  limit: Id,
  counted_by: Size,
  most_fuel: Size,
  leaves_last: Bool,
  alone: LoneRow,
}

pub type Plan {
  // Only proofs have the whole graph. To save memory, a plan keeps just the nodes that its check
  // reads.
  pub readonly values: ProofOnly<List<Value>>,
  pub readonly value_count: Size,
  // The fixed and stepping nodes, whose values are known before the loop runs.
  pub readonly foreseen: List<Id>,
  pub readonly foreseen_nodes: List<Node>,
  // The nodes whose spans decide whether it's cleared. Only the varying ones are kept here.
  pub readonly bounded: List<Id>,
  pub readonly bounded_nodes: List<Node?>,
  // The nodes other than accesses that could fault.
  pub readonly conditions: List<Node>,
  // The lowest instruction of each of those.
  pub readonly condition_origins: List<u32>,
  pub readonly access_origins: List<Origin>,
  pub readonly schedule: Schedule,
  pub readonly has_byte_table: Bool,
  // What a pass may use.
  pub readonly fuel: Span,
  pub readonly cost: Cost,
  pub readonly rows: RowPlan?,
}
  claim every id in 0..@values.size { has_its_shape(@values, id) }
  claim has_its_spans(@values)
  claim is_rising(@foreseen, @values.size) and is_rising(@bounded, @values.size)
  claim every id in 0..@values.size { @foreseen.has(id) == (@values[id].shape is not :varying) }
  claim @value_count == @values.size
  claim @foreseen_nodes.size == @foreseen.size
    and every at, id in @foreseen { @foreseen_nodes[at] == @values[id].node }
  claim @bounded_nodes.size == @bounded.size
    and every at, id in @bounded { @bounded_nodes[at] == varying_node(@values[id]) }
  // Nothing that could fault is left out of the check.
  claim are_accesses(@schedule.accesses, @values, @values.size)
  claim every id in 0..@values.size {
    @conditions.has(@values[id].node) or not is_condition(@values, id)
  }
  claim every id in 0..@values.size {
    every operand in spans_needed(@values, id, @bounded.has(id)) { @bounded.has(operand) }
  }

fn varying_node(value: Value) -> Node? {
  if value.shape is :varying { value.node } else { none }
}

pub spec fn is_rising(ids: [Id], end: Int) -> Bool {
  every j in 0..ids.size {
    ids[j] < end and every i in 0..j { ids[i] < ids[j] }
  }
}

// Whether a node that isn't an access could fault, as far as is known before the loop is entered.
pub spec fn is_condition(values: [Value], id: Int) -> Bool {
  match values.get(id)?.node {
    some(:compute(operation, _, divisor) | :running(_, operation, divisor)) => {
      operation.divides() and divisor < values.size and values[divisor].span.has(0)
    }
    some(:at_most(..)) => true
    else => false
  }
}

// The nodes whose spans are read to clear this one, or to bound it.
pub spec fn spans_needed(values: [Value], id: Int, is_bounded: Bool) -> [Id] {
  value = values.get(id) else return []
  is_computed = is_bounded and value.shape is :varying
  match value.node {
    :compute(_, left, right) if is_computed => [left, right]
    :select(_, yes, no) if is_computed => [yes, no]
    :running(_, _, by) if is_computed => [by]
    :compute(_, _, limited) | :running(_, _, limited) | :at_most(limited, _) => {
      if is_condition(values, id) { [limited] } else { [] }
    }
    else => if value.node.place() is some(place) { [place.column, place.row] } else { [] }
  }
}

// Returns none if the loop can never be cleared as a loop of rows. `by_loop` has the plans of the
// loops inside it.
pub fn plan_as_rows(
  program: Program,
  usage: Usage,
  number: Size,
  by_loop: [LoopPlans],
  edit allowance: Allowance,
) -> Plan? {
  body = refine(try translate_rows(program, usage, number, edit allowance))
  rows = try body.rows
  :begin_for(inner) = program.code[rows.inner] else panic("a row is a `for`")
  plan_body(body, try plan_rows(body, rows, by_loop[inner].lone_row())) catch _ { return none }
}

// Plans a simple loop, with any loops inside it unrolled. Fails if it can never be cleared as one.
pub fn plan_as_simple(
  program: Program,
  usage: Usage,
  number: Size,
  edit allowance: Allowance,
) -> Plan fails Reason {
  if usage.constant_passes(program.loops[number]) is some(passes) and passes < min_passes {
    fail :too_few_passes(max(passes, 0))
  }

  plan_body(refine(translate(program, usage, number, edit allowance)), none)
}

// Returns none if a row could depend on the one before, through a register.
fn plan_rows(body: Body, rows: Rows, alone: LoneRow) -> RowPlan? {
  graph = body.graph
  if graph.values.any(value => value.node is :row_carried(_))
      or rows.carries.any(carry => graph.shape(carry.last) is :varying)
      or graph.scope(rows.fuel) is :by_pass {
    return none
  }

  RowPlan {
    inner: rows.inner,
    start: rows.start,
    limit: rows.limit,
    counted_by: max(rows.start, rows.limit) + 1,
    most_fuel: graph.span(rows.fuel).high,
    leaves_last: rows.leaves_last,
    alone,
  }
}

// Returns the nodes whose spans have to be worked out, as the loop is entered.
fn find_bounded(graph: Graph) -> List<Id> {
  claim is_rising(result, graph.values.size)
  claim every id in 0..graph.values.size {
    every operand in spans_needed(graph.values, id, result.has(id)) { result.has(operand) }
  }

  var is_bounded = graph.values.map(_ => false)
  for id, value in reverse graph.values {
    invariant is_bounded.size == graph.values.size
    invariant every done in id..graph.values.size {
      has_spans_needed(graph.values, done, is_bounded)
    }

    if graph.may_fault(Id(id)) {
      match value.node {
        :load(place) | :store(_, place) | :tally(_, place) => {
          for coordinate in [place.column, place.row] { is_bounded[coordinate] = true }
        }
        :compute(_, _, limited) | :running(_, _, limited) | :at_most(limited, _) => {
          is_bounded[limited] = true
        }
        else => panic("nothing else can fault")
      }
    }

    if is_bounded[id] and value.shape is :varying {
      value.node.each_operand(operand => is_bounded[operand] = true)
    }
  }

  bounded = List.filled_by(graph.values.size, id => Id(id)).filter(id => is_bounded[id])
  prove every id: Id { bounded.has(id) == (is_bounded.get(id) == true) }
  prove every id in 0..graph.values.size {
    every operand in spans_needed(graph.values, id, bounded.has(id)) { bounded.has(operand) }
  } by {
    prove has_spans_needed(graph.values, id, is_bounded)
  }

  bounded
}

spec fn has_spans_needed(values: [Value], id: Int, is_bounded: [Bool]) -> Bool {
  every operand in spans_needed(values, id, is_bounded.get(id) == true) {
    is_bounded.get(operand) == true
  }
}

fn plan_body(body: Body, rows: RowPlan?) -> Plan fails Reason {
  graph = body.graph
  ids = List.filled_by(graph.values.size, id => Id(id))
  schedule = Schedule(body)
  cost = Cost(body, schedule)
  foreseen = ids.filter(id => graph.shape(id) is not :varying)
  bounded = find_bounded(graph)
  conditions = ids.filter(id => graph.may_fault(id) and graph.node(id).place() is none)
  instructions = body.instructions()
  Plan {
    values: proof_only(graph.values),
    value_count: graph.values.size,
    foreseen_nodes: foreseen.map(id => graph.node(id)),
    foreseen,
    bounded_nodes: bounded.map(id => varying_node(graph.values[id])),
    bounded,
    conditions: conditions.map(id => graph.node(id)),
    condition_origins: conditions.map(id => instructions.get(id) else panic("it has an origin")),
    access_origins: body.origins.filter(origin => graph.node(origin.node).place() is not none),
    has_byte_table: has_byte_table(schedule, graph.values),
    schedule,
    fuel: graph.span(body.fuel),
    cost,
    rows,
  }
}
