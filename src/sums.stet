// Gathers a tree of additions, constant factors, shifts and masks into one step, which keeps its
// total in registers. Most arithmetic on pixels has that form.
import ./graph { Graph, Id }
import ./lanes { Sum, Term }
import ./operation { shift_count }

// Says which nodes are only ever computed as part of a larger sum.
pub fn find_inner_sums(graph: Graph, uses: [Size]) -> List<Bool> {
  var is_inner = graph.values.map(_ => false)
  for id, value in graph.values {
    if uses[id] == 0 or not is_linear(graph, id) { continue }
    value.node.each_operand(operand => {
      is_inner[operand] =
        uses[operand] == 1 and is_linear(graph, operand) and graph.scope(operand) == value.scope
    })
  }

  is_inner
}

fn is_linear(graph: Graph, id: Id) -> Bool {
  graph.shape(id) is :varying
    and (graph.node(id) is :compute(:add | :sub, ..) or graph.operand_of(:mul, id) is not none)
}

// Returns the node as a sum whose terms name nodes, or none if a plain step does as well.
pub fn sum_for(graph: Graph, is_inner: [Bool], root: Id) -> Sum? {
  var terms = List<Term>(), bias: i32 = 0, parts: List<(Id, i32)> = [(root, 1)]
  while parts.pop() is some((id, factor)) {
    if graph.constant_of(id) is some(number) {
      bias = bias +% number *% factor
    } else if not (is_inner[id] or (id == root and is_linear(graph, id))) {
      terms.push(term_for(graph, id, root, factor))
    } else if graph.operand_of(:mul, id) is some((inner, by)) {
      parts.push((inner, factor *% by))
    } else if graph.node(id) is :compute(operation, left, right) {
      parts.extend([(right, if operation is :sub { 0 -% factor } else { factor }), (left, factor)])
    }
  }

  if terms.any(term => term.from == root) { return none }
  if graph.node(root) is :compute(:add | :sub, left, right)
      and terms.map(term => term.from) == [left, right] {
    return none
  }

  // A factor that all the terms have is applied once.
  scale = terms.first()?.factor else 1
  if terms.any(term => term.factor != scale) { return Sum { terms, scale: 1, bias } }
  Sum { terms: terms.map(term => Term { ..term, factor: 1 }), scale, bias }
}

// A shift and a mask are taken into the term, unless they could be done less often than the sum.
fn term_for(graph: Graph, id: Id, root: Id, factor: i32) -> Term {
  if graph.scope(id) != graph.scope(root) { return Term { from: id, shift: 0, mask: -1, factor } }
  (unmasked, mask) = graph.operand_of(:bit_and, id) else (id, -1)
  (from, bits) = graph.operand_of(:ushr, unmasked) else (unmasked, 0)
  Term { from, shift: shift_count(bits), mask, factor }
}
