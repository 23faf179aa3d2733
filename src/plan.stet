// Rewrites a simple counted loop, as its routine is loaded, in a form that's quick to check and
// run.
import ./bytecode { Program, Register }
import ./graph { Graph, Id, Node, Place, Shape }
import ./refinement { refine }
import ./translation { Allowance, translate }
import ./usage { Usage }

pub data Step { slot: Id, node: Node, shape: Shape }

// The node whose value a live register has at the end of a pass.
pub data Outcome { register: Register, slot: Id }

// A step that loads or stores writable bytes. `at` is its position among the steps.
pub data Access { at: Size, slot: Id, place: Place, is_store: Bool }

pub data Plan {
  all: List<Step>,
  // What a pass has to do: the varying nodes, and the stepping ones whose values those read.
  // Arithmetic that only feeds regular addresses isn't among them.
  steps: List<Step>,
  // The fixed nodes whose values a pass reads.
  constants: List<Id>,
  outcomes: List<Outcome>,
  // The outcomes that a carried node reads in the next pass.
  carries: List<Outcome>,
  // The positions of the steps that read or make those.
  carrying: List<Size>,
  accesses: List<Access>,
  // The node that has the fuel which a pass uses, and the most that it can be.
  fuel: Id,
  most_fuel: Size,
}

// An access is regular if neither its column nor its row is varying.
pub inline fn is_regular(all: [Step], place: Place) -> Bool {
  all[place.column].shape is not :varying and all[place.row].shape is not :varying
}

// Returns none if the loop isn't simple.
pub fn plan_loop(program: Program, usage: Usage, number: Size, edit allowance: Allowance) -> Plan? {
  body = refine(try translate(program, usage, number, edit allowance))
  all = List.filled_by(body.graph.values.size, slot => Step {
    slot,
    node: body.graph.node(slot),
    shape: body.graph.shape(slot),
  })

  outcomes = body.carries.map(carry => Outcome { register: carry.register, slot: carry.last })
  carries = outcomes.filter(outcome => all.any(step => step.node == :carried(outcome.register)))
  var is_read = List.filled(all.size, false)
  is_read[body.fuel] = true
  for carry in carries { is_read[carry.slot] = true }
  for step in all {
    match step.node {
      :at_most(..) => {}
      :load(place) if is_regular(all, place) => {}
      :store(from, place) if is_regular(all, place) => is_read[from] = true
      else => if step.shape is :varying { step.node.each_operand(slot => is_read[slot] = true) }
    }
  }

  steps = all.filter(
    step => (step.shape is :varying and step.node is not :at_most(..))
      or (step.shape is :stepping and is_read[step.slot])
  )
  var carrying = List<Size>(), accesses = List<Access>()
  for at, Step { slot, node, .. } in steps {
    if node is :carried(_) or carries.any(carry => carry.slot == slot) { carrying.push(at) }
    if node is :load(place) | :store(_, place) and place.space is not :source(_) {
      accesses.push(Access { at, slot, place, is_store: node is :store(..) })
    }
  }

  Plan {
    constants: all
      .filter(step => step.shape is :fixed and is_read[step.slot])
      .map(step => step.slot),
    all,
    steps,
    outcomes,
    carries,
    carrying,
    accesses,
    fuel: body.fuel,
    most_fuel: body.graph.span(body.fuel).high,
  }
}
