import ./diary { Diary }
import ./fixtures { founders_with, plain_game, plain_land, winter_moves, year_moves }

fn yesterday_in(take saved: Diary) -> Routine? {
  played = saved.replay()
  yesterday(played, saved.moves)
}

test "yesterday is the last two marches, whoever led them" {
  moves: List<Move> = [:march(0, 58), :march(0, 58), :team_march([1, 3], 84), :march(0, 58)]
  expect yesterday_in(Diary { seed: 71, moves }) == Routine { morning: 84, night: 58 }
}

test "there's no yesterday on a winter's first morning, at dusk, in spring or at the end" {
  length = each(0, 1, 3, winter_moves, year_moves, year_moves + 1, 5 * year_moves)
  expect yesterday_in(fixtures.saved_game(length)) is none
}

// A crag is at 13.
test "a day has no plan if either of its marches would be refused" {
  expect plan(plain_game(), [1], Routine { morning: 2, night: 0 }) is not none
  expect plan(plain_game(), [1], Routine { morning: 13, night: 0 }) is none
  expect plan(plain_game(), [1], Routine { morning: 2, night: 13 }) is none
}

// The creek's banks have no snow here, so it can be waded for 2 each with nothing to break.
fn wading_game(fat: [Int]) -> Game {
  var land = plain_land()
  land.sites[1].ground = :creek
  game.start(1, land, founders_with(fat))
}

test "members that die in the morning drop out, and the fattest takes over from the last" {
  (team, at_dusk): (List<Int>, List<Int>) = each(([0, 2], [0]), ([2], [3]))
  played = wading_game([90, 90, 2, 100, 90, 5])
  day = plan(played, team, Routine { morning: 1, night: 0 }) else panic("the day was refused")
  expect day.morning.team == team and day.dusk.team == at_dusk
  expect day.deaths() == ["Flint", "Clover"]
}

test "a morning that loses the whole herd leaves no march at dusk" {
  expect plan(wading_game([2, 2, 2, 2, 2, 2]), [0], Routine { morning: 1, night: 0 }) is none
}
