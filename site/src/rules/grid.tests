test "a place touches six others, or fewer at an edge" {
  expect neighbors[14] == [1, 2, 13, 15, 27, 28]
  expect neighbors[27] == [13, 14, 26, 28, 39, 40]
  expect neighbors[0] == [1, 13]
  expect neighbors[25] == [12, 24, 38]
}

test "some neighbor is always a step closer" (from: Place, to: Place) {
  expect from == to
    or neighbors[from].map(next => distance(next, to)).min() == distance(from, to) - 1
}

expect place_at(13, 0) is none
expect place_at(2, 1) == 15
