import ./rules/fixtures { plain_game }

test "the news warns of a storm, and then tells what it did" {
  var played = plain_game()
  for _ in 0..9 { played.march([0], 1) }
  expect headline(played).starts_with("A storm comes tonight")

  // Five nights in the open cost 87. The calf has been dead for a day, and is no longer news.
  played.march([0], 1)
  expect headline(played).starts_with("Flint died. The storm has filled every trail")
}

test "the news says to explore once the known grass is gone" {
  var land = fixtures.plain_land()
  land.sites[2].grass = 150
  var played = game.start(1, land, herd.founders())
  for goal in [0, 0] { played.march([0], goal) }
  expect not headline(played).contains("nearly bare")
  for goal in [2, 0] { played.march([0], goal) }
  expect headline(played).contains("nearly bare")
}
