// Joins accesses to neighboring bytes, such as a pixel's channels, into one of up to four bytes.
// That one is inside its window exactly when they all are, since it begins and ends where they do.
import ./graph { AccessSize, Graph, Id, Place, PlaceSize }
import ./meaning { Trace }
import ./operation { Operation, byte_of }
import ./translation { Origin }

// Some of the bytes that a load of `pixel` gets.
pub data Channel { pixel: Place, offset: ChannelOffset, size: AccessSize }

type ChannelOffset = Int where 0 <= it < 4

// Whether these are the very bytes that a load from the place gets.
spec fn Channel.is_at(self, place: Place) -> Bool {
  base_of(@pixel) == base_of(place)
    and @pixel.offset + @offset == place.offset
    and @size == place.size
    and @offset + @size <= @pixel.size
}

// Returns a node that has the channel's bytes, given one that has its pixel's.
pub fn Channel.extract(self, edit graph: Graph, pixel: Id) -> Id {
  claim graph.extends(old graph)
  claim every trace: Trace {
    if trace.fits(graph.values) { @is_taken(trace.of(pixel), trace.of(result)) }
  }

  prove every value: i32 {
    @is_taken(value, Operation.ushr.apply(value, i32(8 * @offset)) & mask_of(@size))
  }

  shifted = graph.compute_by(:ushr, pixel, i32(8 * @offset))
  graph.compute_by(:bit_and, shifted, mask_of(@size))
}

spec fn Channel.is_taken(self, pixel: i32, value: i32) -> Bool {
  every k in 0..4 {
    byte_of(value, k) == if k < @size { byte_of(pixel, @offset + k) } else { 0 }
  }
}

fn mask_of(size: AccessSize) -> i32 { i32.wrap((1 << (8 * size)) - 1) }

// The same for any two places that are known to be a fixed distance apart.
fn base_of(place: Place) -> Place { Place { ..place, offset: 0, size: 1 } }

// Returns a channel for each load from a source.
pub fn find_channels(graph: Graph) -> Map<Id, Channel> {
  claim every id, channel in result { is_load_of(graph, id, channel) }

  var by_base = Map<Place, List<(Place, Id)>>()
  for id, value in graph.values {
    invariant every base, loads in by_base { are_loads(graph, loads, base) }

    if value.node is :load(place) and place.space is :source(_) {
      by_base.get_or_insert(base_of(place), []).push((place, Id(id)))
    }
  }

  var channels = Map<Id, Channel>()
  for base, loads in by_base {
    sorted = loads.sorted_by(((place, _)) => (place.offset, place.size))
    var rest = sorted[..]
    while rest.first() is some((first, _)) {
      invariant are_loads(graph, rest, base)

      count = rest.find_where(((place, _)) => end_of(place) - first.offset > 4) else rest.size
      end = rest[..count].map(((place, _)) => end_of(place)).max() else panic("the first one fits")
      pixel = Place { ..first, size: u8(end - first.offset) }
      for (place, id) in rest[..count] {
        channels[id] = Channel { pixel, offset: Int(place.offset) - first.offset, size: place.size }
      }

      rest = rest[count..]
    }
  }

  channels
}

spec fn is_load_of(graph: Graph, id: Id, channel: Channel) -> Bool {
  id < graph.values.size
    and graph.values[id].node is :load(place)
    and place.space is :source(_)
    and channel.is_at(place)
}

spec fn are_loads(graph: Graph, loads: [(Place, Id)], base: Place) -> Bool {
  every (place, id) in loads {
    id < graph.values.size
      and graph.values[id].node == :load(place)
      and place.space is :source(_)
      and base_of(place) == base
  }
}

fn end_of(place: Place) -> Int { Int(place.offset) + place.size }

// Stores that are held back, in case the next one adjoins them. They have to be flushed before
// anything that might read them. `parts` has the instruction and the offset of each that's held,
// and `origins` has those that have been flushed.
pub type Pending { held: Held?, parts: List<(u32, i32)>, pub readonly origins: List<Origin> }

type Held { condition: Id?, value: Id, place: Place }

pub fn Pending.new() -> Pending { Pending { held: none, parts: [], origins: [] } }

pub fn Pending.store(
  edit self,
  edit graph: Graph,
  instruction: u32,
  condition: Id?,
  value: Id,
  place: Place,
) {
  new = Held { condition, value, place }
  if @held is some(earlier)
      and (joined(edit graph, earlier, new) else joined(edit graph, new, earlier)) is some(both) {
    @held = both
  } else {
    @flush(edit graph)
    @held = new
  }

  @parts.push((instruction, place.offset))
}

// Returns one store that does both, if `high` begins where `low` ends.
fn joined(edit graph: Graph, low: Held, high: Held) -> Held? {
  claim graph.extends(old graph)
  claim if result is some(both) {
    both.condition == low.condition == high.condition
      and both.place == Place { ..low.place, size: both.place.size }
      and base_of(high.place) == base_of(low.place)
      and end_of(low.place) == high.place.offset
      and end_of(both.place) == end_of(high.place)
  }

  claim if result is some(both) {
    every trace: Trace {
      if trace.fits(graph.values) {
        is_joined(
          trace.of(both.value),
          trace.of(low.value),
          low.place.size,
          trace.of(high.value),
          high.place.size,
        )
      }
    }
  }

  if low.condition != high.condition
      or base_of(low.place) != base_of(high.place)
      or end_of(low.place) != high.place.offset {
    return none
  }

  size = try PlaceSize.of(low.place.size + high.place.size)
  prove every a: i32 {
    every b: i32 {
      is_joined(join(a, low.place.size, b, high.place.size), a, low.place.size, b, high.place.size)
    }
  }

  kept = graph.compute_by(:bit_and, low.value, mask_of(low.place.size))
  added = graph.compute_by(:bit_and, high.value, mask_of(high.place.size))
  value = graph.compute(:add, kept, graph.compute_by(:shl, added, i32(8 * low.place.size)))
  Held { ..low, value, place: Place { ..low.place, size } }
}

// Whether a value begins with the stored bytes of `low`, and goes on with those of `high`.
spec fn is_joined(value: i32, low: i32, low_size: Int, high: i32, high_size: Int) -> Bool {
  every k in 0..4 {
    k >= low_size + high_size
      or byte_of(value, k)
        == if k < low_size { byte_of(low, k) } else { byte_of(high, k - low_size) }
  }
}

spec fn join(low: i32, low_size: AccessSize, high: i32, high_size: AccessSize) -> i32 {
  (low & mask_of(low_size)) +% Operation.shl.apply(high & mask_of(high_size), i32(8 * low_size))
}

pub fn Pending.flush(edit self, edit graph: Graph) {
  Held { condition, value, place } = @held.take() else return

  // A pass that doesn't store puts back what was there. The place has been cleared either way.
  stored = if condition is some(is_stored) {
    graph.add(:select(is_stored, value, graph.add(:load(place))))
  } else {
    value
  }

  node = graph.add(:store(stored, place))
  for (instruction, offset) in @parts {
    @origins.push(Origin { instruction, node, offset: u8(offset - place.offset) })
  }

  @parts.clear()
}
