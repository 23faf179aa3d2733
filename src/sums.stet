// Gathers a tree of additions, constant factors, shifts and masks into one step, which keeps its
// total in registers. Most arithmetic on pixels has that form.
part sum_laws

import ./graph { Graph, Id }
import ./lanes { BitCount, Slot, Sum, Term, total_of }
import ./meaning { Trace, yields }
import ./operation { Operation, shift_count }
import ./schedule { Step }
import ./span { associates, distributes, shift_is_a_product }

// Says which nodes are only ever computed as part of a larger sum.
pub fn find_inner_sums(graph: Graph, uses: [Size]) -> List<Bool> {
  var is_inner = graph.values.map(_ => false)
  for at, value in graph.values {
    id = Id(at)
    takes_sums = is_linear(graph, id) or graph.operand_of(:ushr, id) is not none
    if uses[id] == 0 or not takes_sums { continue }
    value.node.each_operand(operand => {
      is_inner[operand] =
        uses[operand] == 1 and is_linear(graph, operand) and graph.scope(operand) == value.scope
    })
  }

  is_inner
}

fn is_linear(graph: Graph, id: Id) -> Bool {
  graph.shape(id) is :varying
    and (graph.node(id) is :compute(:add | :sub, ..) or graph.operand_of(:mul, id) is not none)
}

// Returns the node as a sum whose terms name nodes, or none if a plain step does as well.
pub fn sum_for(graph: Graph, is_inner: [Bool], id: Id) -> Sum? {
  claim if result is some(sum) {
    every trace: Trace {
      if trace.fits(graph.values) { sum.of(trace) == trace.of(id) }
    }
  }

  (root, bits) = if graph.operand_of(:ushr, id) is some(shifted) and is_inner[shifted.0] {
    shifted
  } else {
    (id, 0)
  }

  var terms = List<Term>(), bias: i32 = 0, parts: List<(Id, i32)> = [(root, 1)]
  while parts.pop() is some((part, factor)) {
    invariant adds_up(graph, root, terms, bias, parts)

    proof if part < graph.values.size { part_splits(graph, part, factor) }
    if graph.constant_of(part) is some(number) {
      bias = bias +% number *% factor
    } else if not (is_linear(graph, part) and (is_inner[part] or part == root)) {
      terms.push(term_for(graph, is_inner, part, root, factor))
    } else if graph.operand_of(:mul, part) is some((inner, by)) {
      parts.push((inner, factor *% by))
    } else if graph.node(part) is :compute(operation, left, right) {
      operands = [(right, if operation is :sub { 0 -% factor } else { factor }), (left, factor)]
      proof two_parts_join(parts, operands[0], operands[1])
      parts.extend(operands)
    }
  }

  if terms.any(term => term.from == id) { return none }
  if graph.node(id) is :compute(:add | :sub, left, right)
      and terms.map(term => term.from) == [left, right] {
    return none
  }

  // A factor that all the terms have is applied once.
  sum = Sum { terms, scale: 1, bias, shift: shift_count(bits) }
  scale = terms.first()?.factor else 1
  if terms.any(term => term.factor != scale) or (terms.size == 1 and is_power_of_two(scale)) {
    return sum
  }

  prove every trace: Trace {
    total_of(terms, trace) == total_of(unscaled(terms), trace) *% scale
  } by {
    scale_moves_out(terms, scale, trace)
  }

  Sum { ..sum, terms: terms.map(term => Term { ..term, factor: 1 }), scale }
}

fn is_power_of_two(factor: i32) -> Bool { u32.wrap(factor).count_ones() == 1 }

// A shift and a mask are taken into the term, unless they could be done less often than the sum.
fn term_for(graph: Graph, is_inner: [Bool], id: Id, root: Id, factor: i32) -> Term {
  claim every trace: Trace {
    if trace.fits(graph.values) { result.of(trace) == trace.of(id) *% factor }
  }

  if graph.scope(id) != graph.scope(root) {
    return Term { from: id, rotation: 0, mask: -1, factor }
  }

  (unmasked, mask) = graph.operand_of(:bit_and, id) else (id, -1)
  (from, bits) = graph.operand_of(:ushr, unmasked) else (unmasked, 0)
  if is_inner[from] { return Term { from: unmasked, rotation: 0, mask, factor } }
  prove every trace: Trace {
    if trace.fits(graph.values) {
      trace.of(id)
        == i32.wrap(u32.wrap(trace.of(from)).rotate_right(shift_count(bits)))
          & (mask & i32.wrap(0xffff_ffff >> shift_count(bits)) & graph.possible_bits(id))
    }
  } by {
    prove trace.of(id) == Operation.ushr.apply(trace.of(from), bits) & mask
    shift_is_a_rotation(trace.of(from), bits, mask, graph.possible_bits(id))
  }

  Term {
    from,
    rotation: shift_count(bits),
    mask: mask & i32.wrap(0xffff_ffff >> shift_count(bits)) & graph.possible_bits(id),
    factor,
  }
}

// Returns the same steps, with their sums made cheaper. A new value gets the number of one that's
// made from it, plus `new_values`.
pub fn tune_sums(steps: [Step], new_values: Slot) -> List<Step> {
  var tuned = pair_channels(steps, new_values)
  for edit step in tuned {
    if edit step.action is :sum(sum) {
      sum.terms = sum.terms.map(term => without_power_of_two(term))
    }
  }

  tuned
}

// Such a factor is a shift, which the term's rotation can do as well.
fn without_power_of_two(term: Term) -> Term {
  claim result.from == term.from
  claim every value: i32 {
    result.bits(value) *% result.factor == term.bits(value) *% term.factor
  }

  if not is_power_of_two(term.factor) { return term }
  bits = u32.wrap(term.factor).trailing_zeros()
  prove term.factor == i32(1) <<% bits by bits
  prove every value: i32 {
    term.bits(value) *% term.factor == shifted_term(term, bits).bits(value)
  } by {
    shift_joins_rotation(term, bits, value)
  }

  Term { ..term, rotation: (term.rotation - bits) & 31, mask: term.mask <<% bits, factor: 1 }
}

// If two sums take bytes that are two apart from the same pixels, such as red and blue, one sum can
// do both, each in its own half of a lane.
fn pair_channels(steps: [Step], new_values: Slot) -> List<Step> {
  var halves = Map<List<Term>, List<Size>>()
  for at, step in steps {
    if step.action is :sum(sum) and both_halves(sum) is some(terms) {
      halves.get_or_insert(terms, []).push(at)
    }
  }

  var paired = List<Step>()
  for at, step in steps {
    if step.action is :sum(sum)
        and both_halves(sum) is some(terms)
        and halves.get(terms) is some([first, _, ..]) {
      from = steps[first].out + new_values
      if at == first {
        paired.push(Step {
          ..step,
          out: from,
          action: :sum(Sum { terms, scale: 1, bias: 0, shift: 0 }),
        })
      }

      paired.push(Step { ..step, action: :sum(Sum { ..sum, terms: [half_for(sum, from)] }) })
    } else {
      paired.push(step)
    }
  }

  paired
}

// The term that gets a sum's total from a value that has `both_halves` of it.
fn half_for(sum: Sum, from: Slot) -> Term {
  Term { from, rotation: sum.terms[0].rotation & 16, mask: 0xffff, factor: 1 }
}

// If a sum takes the same byte of several pixels, and fits in 16 bits, returns terms that take the
// byte in the other half of each pixel too.
fn both_halves(sum: Sum) -> List<Term>? {
  claim if result is some(terms) {
    every trace: Trace {
      half_for(sum, 0).bits(total_of(terms, trace)) == total_of(sum.terms, trace)
    }
  }

  if sum.terms.size < 4 { return none }
  rotation = sum.terms[0].rotation
  if rotation % 8 != 0
      or not sum.terms.all(
        term => term.rotation == rotation and term.mask == 255 and term.factor > 0
      )
      or 255 * sum.terms.sum(term => Int(term.factor)) > 0xffff {
    return none
  }

  terms = sum.terms.map(term => Term { ..term, rotation: rotation % 16, mask: 0x00ff_00ff })
  prove terms == widened(sum.terms)
  prove every trace: Trace {
    half_for(sum, 0).bits(total_of(terms, trace)) == total_of(sum.terms, trace)
  } by {
    halves_stay_apart(sum.terms, rotation, trace)
    half_is_taken(total_of(terms, trace), rotation)
  }

  terms
}
