// Finds the stores that only add to a count which they've just loaded, as in a histogram. Such
// additions can be made in any order, so their passes don't have to wait for each other.
import ./graph { Graph, Id, Place }

// The count that `load` got gains the sum of a node and a constant.
pub data Tally { load: Id, place: Place, varying: Id?, constant: i32 }

// `replaced` has the loads and the additions that the tallies take the place of.
pub data Tallies { by_store: Map<Id, Tally> = Map(), replaced: Set<Id> = Set() }

pub fn find_tallies(graph: Graph, uses: [Size]) -> Tallies {
  var tallies = Tallies {}

  // A count mustn't be stored to between its load and its own store. That rules out one that's
  // loaded before a row's passes begin, which is where the graph has its `:column`.
  var first_fresh = 0
  for id, value in graph.values {
    if value.node is not (:store(..) | :store_if(..) | :column) { continue }
    fresh = replace(edit first_fresh, id + 1)
    :store(total, place) = value.node else continue
    if not is_table_of_counts(graph, place) { continue }

    (base, constant) = graph.split(total)
    (count, varying): (Id, Id?) = match graph.node(base) {
      :compute(:add, left, right) if graph.node(left) == :load(place) => (left, right)
      :compute(:add, left, right) => (right, left)
      else => (base, none)
    }

    parts = [total, base, count]
    if graph.node(count) == :load(place) and count >= fresh and parts.all(part => uses[part] == 1) {
      tallies.by_store[Id(id)] = Tally { load: count, place, varying, constant }
      tallies.replaced.extend(parts)
    }
  }

  tallies
}

// Counts that partly overlap would depend on the order, since a carry out of one is lost.
fn is_table_of_counts(graph: Graph, place: Place) -> Bool {
  (column, _) = graph.split(place.column)
  (_, spacing) = graph.operand_of(:mul, column) else (column, 1)
  scope = graph.scope(column)
  (scope is :by_pass or (scope is :by_row and graph.shape(column) is :varying))
    and graph.scope(place.row) is :fixed
    and spacing % i32(place.size) == 0
}
