import ./fixtures { plain_land }

test "a journey's toll adds up its steps" {
  // There's one foot of snow on the first step, and two on the second.
  valley = Valley(plain_land())
  expect valley.journey(0, 2, [:cow], 6)
    == Journey { path: [0, 1, 2], toll: Toll { breaking: 21, stride: 2 } }
  expect valley.journey(0, 2, [:bull], 6)?.toll.breaking == 26
  expect valley.journey(0, 0, [:bull], 6) == Journey { path: [0], toll: Toll {} }
}

test "a small herd goes round by an open trail, where a large one breaks a short cut" {
  var valley = Valley(plain_land())
  valley.tread([1, 14, 2], 0)
  expect valley.journey(1, 2, [:cow], 13)?.path == [1, 14, 2]
  expect valley.journey(1, 2, [:cow], 15)?.path == [1, 2]
}

test "a mixed team pays a bull's price in one foot, and an elder's in two" {
  expect Valley(plain_land()).journey(0, 2, [:bull, :elder], 6)?.toll.breaking == 11 + 16
}

test "a team goes round, unless its members can spare the short cut between them" {
  var valley = Valley(plain_land())
  valley.tread([1, 14, 2], 0)
  expect valley.bearable_journey(1, 2, [:cow], [9, 9], 15)?.path == [1, 2]
  expect valley.bearable_journey(1, 2, [:cow], [9, 8], 15)?.path == [1, 14, 2]
  expect valley.bearable_journey(1, 0, [:cow], [5, 5], 15) is none
}

test "there's no way onto a crag, or to a place that hasn't been seen" {
  var valley = Valley(plain_land())
  expect valley.journey(0, 13, [:cow], 6) is none
  expect valley.journey(0, 5, [:cow], 6) is none
  valley.tread([2, 3], 2)
  expect valley.journey(0, 5, [:cow], 6) is not none
}

test "a calf can only follow open trails" {
  var valley = Valley(plain_land())
  valley.tread([0, 1], 0)
  expect valley.journey(0, 1, [:calf], 1)?.toll == Toll { stride: 1 }
  expect valley.journey(0, 2, [:calf], 1) is none
}

// A slow model, which tries every way of up to `steps` steps.
fn least_by_trial(valley: Valley, from: Place, to: Place, leader: Kind, steps: Int) -> Int? {
  if from == to { return 0 }
  if grid.distance(from, to) > steps { return none }
  grid.within(1, from)
    .filter(next => next != from)
    .filter_map(next => {
      toll = try valley.toll(from, next, [leader])
      toll.breaking + 6 * toll.stride + (try least_by_trial(valley, next, to, leader, steps - 1))
    })
    .min()
}

test "in real valleys, trying every way finds none that's less tiring" {
  valley = Valley(land.generate(each(0..4)))
  leader = each(Kind.yearling, Kind.bull)
  for goal in valley.known {
    found = valley.journey(valley.land.home, goal, [leader], 6)
    cost = found.map(journey => Int(journey.toll.breaking + 6 * journey.toll.stride))
    expect cost == least_by_trial(valley, valley.land.home, goal, leader, 7)
  }
}
