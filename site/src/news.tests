import ./rules/fixtures { plain_game }

test "the news warns of a storm, and then tells what it did" {
  var played = plain_game()
  for _ in 0..9 { played.march([0], 1) }
  expect headline(played).starts_with("A storm comes tonight")

  // Five nights in the open cost 87. The calf has been dead for a day, and is no longer news.
  played.march([0], 1)
  expect headline(played).starts_with("Flint died. The storm has filled every trail")
}

test "the news says to explore once the known grass is gone" {
  var land = fixtures.plain_land()
  land.sites[2].grass = 150
  var played = game.start(1, land, herd.founders())
  for goal in [0, 0] { played.march([0], goal) }
  expect not headline(played).contains("nearly bare")
  for goal in [2, 0] { played.march([0], goal) }
  expect headline(played).contains("nearly bare")
}

// Each thing that the news says, with its day, to a herd that winters at a vent with plenty of
// grass.
fn news_of_a_winter(seed: Int) -> List<(Int, Text)> {
  var land = fixtures.plain_land()
  land.sites[0].grass = 5000
  var played = game.start(seed, land, herd.founders()), said = List<(Int, Text)>()
  while played.is_winter() {
    said.push((played.date.day, headline(played)))
    played.march([0], 0)
  }

  said
}

test "camping is advised just while two calm nights in a row remain" {
  var outcomes = Set<Bool>()
  for seed in 0..60 {
    for (day, line) in news_of_a_winter(seed) {
      if not line.contains("richest meadows") { continue }
      ahead = weather.forecast(seed, 1)[day - 1..].map(night => night.name).join(" ")
      expect line.contains("camp") == ahead.contains("calm calm")
      outcomes.add(line.contains("camp"))
    }
  }

  expect outcomes.size == 2
}

test "the first winter has a tip about teams" {
  expect news_of_a_winter(each(0..20)).any(((_, line)) => line.contains("share the lead"))
}
