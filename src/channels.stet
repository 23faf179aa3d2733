// Joins accesses to neighboring bytes, such as a pixel's channels, into one of up to four bytes.
// That one is inside its window exactly when they all are, since it begins and ends where they do.
import ./graph { AccessSize, Graph, Id, Place }

// Some of the bytes that a load of `pixel` gets.
pub data Channel { pixel: Place, offset: ChannelOffset, size: AccessSize }

type ChannelOffset = Int where 0 <= it < 4

// The same for any two places that are known to be a fixed distance apart.
fn base_of(place: Place) -> Place { Place { ..place, offset: 0, size: 1 } }

// Returns a channel for each load from a source.
pub fn find_channels(graph: Graph) -> Map<Id, Channel> {
  var by_base = Map<Place, List<(Place, Id)>>()
  for id, value in graph.values {
    if value.node is :load(place) and place.space is :source(_) {
      by_base.get_or_insert(base_of(place), []).push((place, id))
    }
  }

  var channels = Map<Id, Channel>()
  for _, loads in by_base {
    sorted = loads.sorted_by(((place, _)) => (place.offset, place.size))
    var rest = sorted[..]
    while rest.first() is some((first, _)) {
      count = rest.find_where(((place, _)) => end_of(place) - first.offset > 4) else rest.size
      end = rest[..count].map(((place, _)) => end_of(place)).max() else panic("the first one fits")
      pixel = Place { ..first, size: end - first.offset }
      for (place, id) in rest[..count] {
        channels[id] = Channel { pixel, offset: Int(place.offset) - first.offset, size: place.size }
      }

      rest = rest[count..]
    }
  }

  channels
}

fn end_of(place: Place) -> Int { Int(place.offset) + place.size }

// Stores that are held back, in case the next one adjoins them. They have to be flushed before
// anything that might read them.
pub type Pending { held: Held? }

type Held { condition: Id?, value: Id, place: Place }

pub fn Pending.new() -> Pending { Pending { held: none } }

pub fn Pending.store(edit self, edit graph: Graph, condition: Id?, value: Id, place: Place) {
  new = Held { condition, value, place }
  if @held is some(earlier)
      and (joined(edit graph, earlier, new) else joined(edit graph, new, earlier)) is some(both) {
    @held = both
  } else {
    @flush(edit graph)
    @held = new
  }
}

// Returns one store that does both, if `high` begins where `low` ends.
fn joined(edit graph: Graph, low: Held, high: Held) -> Held? {
  if low.condition != high.condition
      or base_of(low.place) != base_of(high.place)
      or end_of(low.place) != high.place.offset {
    return none
  }

  size = try AccessSize.of(low.place.size + high.place.size)
  bits = 8 * low.place.size
  kept = graph.compute_by(:bit_and, low.value, i32((1 << bits) - 1))
  added = graph.compute_by(:bit_and, high.value, i32((1 << (8 * high.place.size)) - 1))
  value = graph.compute(:add, kept, graph.compute_by(:shl, added, i32(bits)))
  Held { ..low, value, place: Place { ..low.place, size } }
}

pub fn Pending.flush(edit self, edit graph: Graph) {
  Held { condition, value, place } = @held.take() else return

  // A pass that doesn't store puts back what was there. The place has been cleared either way.
  stored = if condition is some(is_stored) {
    graph.add(:select(is_stored, value, graph.add(:load(place))))
  } else {
    value
  }

  _ = graph.add(:store(stored, place))
}
