test "a step costs the dearest member's price, which depends on the depth" {
  expect [0, 1, 2, 3].map(depth => price([:cow], depth)) == [0, 7, 14, 21]
  expect [0, 1, 2, 3].map(depth => price([:cow, :bull], depth)) == [0, 11, 15, 21]
  expect [0, 1].map(depth => price([:calf], depth)) == [0, none]
}

test "a team can bear what its members can spare between them" {
  toll = Toll { breaking: 35, stride: 2 }
  expect can_bear(toll, [20, 21]) and not can_bear(toll, [20, 20])

  // A member that the walk would kill takes nothing from what the others can spare.
  expect can_bear(toll, [1, 38]) and not can_bear(toll, [3, 37])
  expect can_bear(Toll { stride: 2 }, [1])
}

test "the fattest pays until another is as fat, and then the earliest pays first" {
  expect shares(Toll { breaking: 35 }, [0, 100, 0, 100]) == [0, 18, 0, 17]
  expect shares(Toll { breaking: 36 }, [120, 100, 0, 100]) == [26, 5, 0, 5]
  expect shares(Toll { breaking: 21 }, [100, 80]) == [21, 0]
  expect shares(Toll { breaking: 21 }, [80, 100]) == [1, 20]
  expect shares(Toll {}, [80, 100]) == [0, 0]
}
