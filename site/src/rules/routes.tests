fn step(from: Int, to: Int, cost: Size) -> Step { Step { from, to, cost } }

test "a long easy way beats a short hard one" {
  network = [step(2, 3, 1), step(0, 3, 9), step(1, 2, 1), step(0, 1, 1), step(3, 0, 0)]
  expect cheapest_from(0, network).get(3)
    == Route { steps: [step(0, 1, 1), step(1, 2, 1), step(2, 3, 1)], cost: 3 }
}

test "staying is free, and a place with no way in has no route" {
  routes = cheapest_from(0, [step(1, 0, 1)])
  expect routes.get(0) == Route {}
  expect routes.get(1) is none
}
