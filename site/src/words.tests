import ./rules/fixtures { plain_game }

fn caption_of(goal: Place) -> List<Text> {
  caption(plain_game(), 1, goal, quote.offer(plain_game(), 1, goal))
}

test "the map's caption prices a march, and gives away nothing that's in the mist" {
  expect caption_of(2) == ["Meadow", "50 grass, 2 ft of snow", "Route costs 33 · +5 fat in all"]
  expect caption_of(13) == ["Crag", "Too steep to climb"]
  expect caption_of(99) == ["Unknown ground", "Walk closer to see it"]
}

expect listed(["Sage"]) == "Sage"
expect listed(["Sage", "Flint", "Willow"]) == "Sage, Flint and Willow"
