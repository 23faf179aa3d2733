// A tile of 3 by 2 bytes, in a picture of 10 by 4.
fn tile() -> Frame { Frame { start: 12, width: 3, height: 2, stride: 10 } }

test "a tile has its own bytes, and none of those between its rows" {
  var found = List<Int>()
  for row in -3..6 {
    for column in -20..20 {
      if tile().locate(column, row, 1) is some(at) { found.push(at) }
    }
  }

  expect found == [12, 13, 14, 22, 23, 24]
}

test "a wide access has to end inside its row" {
  expect tile().locate(1, 0, 2) == 13
  expect tile().locate(2, 0, 2) is none and tile().locate(0, 0, 4) is none
}

test "the ends of the number range are outside every frame" {
  far = each(Int.min_value(), Int.max_value())
  expect tile().locate(far, 0, 4) is none and tile().locate(0, far, 1) is none
}

test "a frame needs its buffer up to its last byte, and an empty one needs nothing" {
  expect tile().fits(25) and not tile().fits(24)
  expect Frame { ..tile(), height: 0 }.fits(0) and Frame { ..tile(), width: 0 }.fits(0)
}

test "a crop stays inside its frame" {
  picture = Frame(10, 4)
  expect picture.crop(2, 1, 3, 2) == tile()
  expect picture.crop(0, 0, 10, 4) == picture
  expect picture.crop(8, 0, 3, 1) is none and picture.crop(0, 3, 1, 2) is none
  expect picture.crop(-1, 0, 1, 1) is none and picture.crop(1, 1, Int.max_value(), 1) is none
}
