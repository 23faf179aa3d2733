// A tile of 8 by 4 bytes, in a picture that's 20 wide.
const tile = Frame { start: 23, width: 8, height: 4, stride: 20 }

fn byte_reach(across: Track, down: Track, passes: Passes) -> Reach? {
  place = Place { space: :target(0), column: 0, offset: 1, row: 0, size: 1 }
  Reach(tile, place, across, down, Grid { rows: 1, columns: passes })
}

const counter = Track.stepping(Plane { first: 0, step: 1 })
const zero = Track.stepping(Plane { first: 0 })

test "a listed column or row counts from the lowest that was cleared" {
  reach = try byte_reach(:listed(Span { low: 2, high: 6 }), :listed(Span { low: 1, high: 3 }), 9)
  expect reach.origin == 23 + 20 + 3 and reach.across(6) == 4 and reach.down(3) == 2
  expect (reach.low, reach.end) == (46, 23 + 3 * 20 + 8)
}

test "passes that go down a tile aren't solid, since other pictures lie between them" {
  expect (try byte_reach(counter, zero, 4)).is_solid
  expect not (try byte_reach(zero, counter, 4)).is_solid
}

test "a word is only read where the window has one" {
  expect (try byte_reach(counter, zero, 4)).has_word
  expect not (try byte_reach(counter, zero, 5)).has_word
}
