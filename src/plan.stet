// Rewrites a simple counted loop, as its routine is loaded, in a form that's quick to check and
// run.
import ./bytecode { Program }
import ./graph { Id, Value }
import ./refinement { refine }
import ./schedule { Schedule }
import ./translation { Allowance, translate }
import ./usage { Usage }

pub data Plan {
  values: List<Value>,
  // The fixed and stepping nodes, whose values are known before the loop runs.
  foreseen: List<Id>,
  // The nodes whose spans decide whether it's cleared.
  bounded: List<Id>,
  // The nodes other than accesses that could fault.
  conditions: List<Id>,
  schedule: Schedule,
  most_fuel_per_pass: Size,
}

// Returns none if the loop isn't simple.
pub fn plan_loop(program: Program, usage: Usage, number: Size, edit allowance: Allowance) -> Plan? {
  body = refine(try translate(program, usage, number, edit allowance))
  graph = body.graph
  var is_bounded = graph.values.map(_ => false)
  for id, value in reverse graph.values {
    if graph.may_fault(id) {
      match value.node {
        :load(place) | :store(_, place) => {
          for coordinate in [place.column, place.row] { is_bounded[coordinate] = true }
        }
        :compute(_, _, limited) | :running(_, _, limited) | :at_most(limited, _) => {
          is_bounded[limited] = true
        }
        else => panic("nothing else can fault")
      }
    }

    if is_bounded[id] and value.shape is :varying {
      value.node.each_operand(operand => is_bounded[operand] = true)
    }
  }

  ids = List.filled_by(graph.values.size, id => Id(id))
  Plan {
    values: graph.values,
    foreseen: ids.filter(id => graph.shape(id) is not :varying),
    bounded: ids.filter(id => is_bounded[id]),
    conditions: ids.filter(
      id => graph.may_fault(id) and graph.node(id) is not (:load(_) | :store(..))
    ),
    schedule: Schedule(body),
    most_fuel_per_pass: graph.span(body.fuel).high,
  }
}
