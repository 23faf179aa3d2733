// Proofs that a sum keeps its value as its terms are gathered, scaled and paired.
part of sums

// The total of some nodes, each times its factor.
spec fn weighted(parts: [(Id, i32)], trace: Trace) -> i32 {
  (id, factor) = parts.last() else return 0
  weighted(parts[..parts.size - 1], trace) +% trace.of(id) *% factor
}

// Whether the terms so far and the parts that are left add up to a node, on every pass.
spec fn adds_up(graph: Graph, root: Id, terms: [Term], bias: i32, parts: [(Id, i32)]) -> Bool {
  every trace: Trace {
    if trace.fits(graph.values) {
      trace.of(root) == total_of(terms, trace) +% bias +% weighted(parts, trace)
    }
  }
}

// A part that's a constant times a node, or a sum or a difference, can be taken apart.
proof fn part_splits(graph: Graph, id: Id, factor: i32) {
  require id < graph.values.size
  claim every trace: Trace {
    if trace.fits(graph.values) and graph.values[id].node is :compute(operation, left, right) {
      splits(operation, trace.of(id), trace.of(left), trace.of(right), factor)
    }
  } by {
    if graph.values[id].node is :compute(operation, left, right) {
      result_splits(operation, trace.of(id), trace.of(left), trace.of(right), factor)
    }
  }
}

spec fn splits(operation: Operation, value: i32, a: i32, b: i32, factor: i32) -> Bool {
  match operation {
    :mul => value *% factor == a *% (factor *% b)
    :add => value *% factor == b *% factor +% a *% factor
    :sub => value *% factor == b *% (0 -% factor) +% a *% factor
    else => true
  }
}

proof fn result_splits(operation: Operation, value: i32, a: i32, b: i32, factor: i32) {
  require yields(operation, a, b, value)
  claim splits(operation, value, a, b, factor)

  associates(a, b, factor)
  distributes(factor, a, b)
  distributes(factor, a -% b, b)
  distributes(b, factor, 0 -% factor)
}

proof fn two_parts_join(parts: [(Id, i32)], a: (Id, i32), b: (Id, i32)) {
  claim every trace: Trace {
    weighted(parts + [a, b], trace)
      == weighted(parts, trace) +% (trace.of(a.0) *% a.1 +% trace.of(b.0) *% b.1)
  }
}

spec fn unscaled(terms: [Term]) -> [Term] { terms.map(term => Term { ..term, factor: 1 }) }

proof fn scale_moves_out(terms: [Term], scale: i32, trace: Trace) {
  require every term in terms { term.factor == scale }
  claim total_of(terms, trace) == total_of(unscaled(terms), trace) *% scale

  if terms.last() is some(last) {
    rest = terms[..terms.size - 1]
    scale_moves_out(rest, scale, trace)
    prove unscaled(terms)[..terms.size - 1] == unscaled(rest)
    distributes(scale, total_of(unscaled(rest), trace), last.bits(trace.of(last.from)))
  }
}

// A shift with zeros is a rotation and a mask.
proof fn shift_is_a_rotation(value: i32, bits: i32, mask: i32, possible: i32) {
  spec count = shift_count(bits)
  spec masked = Operation.ushr.apply(value, bits) & mask
  claim if masked & ~possible == 0 {
    masked
      == i32.wrap(u32.wrap(value).rotate_right(count))
        & (mask & i32.wrap(0xffff_ffff >> count) & possible)
  } by bits
}

spec fn shifted_term(term: Term, bits: BitCount) -> Term {
  Term { ..term, rotation: (term.rotation - bits) & 31, mask: term.mask <<% bits, factor: 1 }
}

proof fn shift_joins_rotation(term: Term, bits: BitCount, value: i32) {
  claim term.bits(value) *% (i32(1) <<% bits) == shifted_term(term, bits).bits(value)

  prove term.bits(value) <<% bits == shifted_term(term, bits).bits(value) by bits
}

spec fn widened(terms: [Term]) -> [Term] {
  terms.map(term => Term { ..term, rotation: term.rotation % 16, mask: 0x00ff_00ff })
}

spec fn low_half(value: i32) -> Int { u32.wrap(value) % 65_536 }

spec fn high_half(value: i32) -> Int { u32.wrap(value) / 65_536 }

// Neither half of the total carries into the other.
proof fn halves_stay_apart(terms: [Term], rotation: BitCount, trace: Trace) {
  spec most = 255 * terms.sum(term => Int(term.factor))
  spec both = total_of(widened(terms), trace)

  require rotation % 8 == 0, most <= 0xffff
  require every term in terms {
    term.rotation == rotation and term.mask == 255 and term.factor > 0
  }

  claim low_half(both) <= most and high_half(both) <= most
  claim total_of(terms, trace) == if rotation < 16 { low_half(both) } else { high_half(both) }

  if terms.last() is some(last) {
    rest = terms[..terms.size - 1]
    prove terms == rest + [last]
    halves_stay_apart(rest, rotation, trace)
    prove widened(terms)[..terms.size - 1] == widened(rest)
    value = trace.of(last.from)
    pair = Term { ..last, rotation: rotation % 16, mask: 0x00ff_00ff }.bits(value)
    bytes_are_paired(last, value)
    prove both == total_of(widened(rest), trace) +% pair *% last.factor
    halves_add(
      total_of(widened(rest), trace),
      pair,
      last.factor,
      255 * rest.sum(term => Int(term.factor)),
    )
  }
}

proof fn bytes_are_paired(term: Term, value: i32) {
  require term.rotation % 8 == 0, term.mask == 255

  spec pair = Term { ..term, rotation: term.rotation % 16, mask: 0x00ff_00ff }.bits(value)
  claim low_half(pair) <= 255 and high_half(pair) <= 255 by bits
  claim term.bits(value)
    == if term.rotation < 16 { low_half(pair) } else { high_half(pair) } by bits
}

proof fn halves_add(total: i32, pair: i32, factor: i32, most: Int) {
  require low_half(total) <= most,
    high_half(total) <= most,
    low_half(pair) <= 255,
    high_half(pair) <= 255
  require factor > 0, most + 255 * factor <= 0xffff

  spec (low, high) = (low_half(pair) * factor, high_half(pair) * factor)
  claim 0 <= low <= 255 * factor and 0 <= high <= 255 * factor
  claim low_half(total +% pair *% factor) == low_half(total) + low
  claim high_half(total +% pair *% factor) == high_half(total) + high
}

proof fn half_is_taken(both: i32, rotation: BitCount) {
  spec half = Term { from: 0, rotation: rotation & 16, mask: 0xffff, factor: 1 }
  claim half.bits(both) == if rotation < 16 { low_half(both) } else { high_half(both) } by bits
}
