import ./fixtures { plain_game }

fn totals(game: Game) -> List<(Int, Int?)> {
  shortlist(game, [1]).map(choice => (Int(choice.place), choice.total()))
}

test "the morning offers grass, and the evening offers shelter" {
  var played = plain_game()
  expect totals(played) == [(2, 5), (0, 4)]
  played.march([1], 2)

  // Tonight is frosty. The vent is two open steps away, and the pines cost 14 to break through to.
  expect totals(played) == [(0, -6 * (2 + 8)), (3, -14 - 6 * (1 + 15)), (2, -6 * 19)]
  played.march([1], 0)

  // The meadow has been eaten bare.
  expect totals(played) == [(0, 4)]
}

test "a choice says how many it would kill" {
  var played = plain_game()
  for _ in 0..7 { played.march([0], 1) }

  // The calf has 11 fat. A calm night takes 1 + 7 at the vent, 2 + 10 in the pines, and 11 here.
  expect shortlist(played, [1]).map(choice => (choice.place, choice.death_count()))
    == [(0, 0), (1, 1), (3, 1)]
}

test "staying put is ranked with the rest, and above a march that would be refused" {
  thin = game.start(1, fixtures.plain_land(), fixtures.founders_with([120, 9, 80, 100, 90, 60]))
  expect totals(thin) == [(0, 4), (2, none)]

  // A bull pays 5 more than a cow to reach the meadow, which leaves less than the vent's scraps.
  expect shortlist(plain_game(), [0]).map(choice => (Int(choice.place), choice.total()))
    == [(0, 4), (2, 0)]
}
