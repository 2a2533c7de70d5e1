import random
import ./fat { Date }
import ./fixtures { year_moves }
import ./herd
import ./land
import ./player
import ./weather

test "a replay gives the game that was played" {
  var played = Game(4), diary = Diary { seed: 4, moves: [:march(0, 43), :march(3, 69)] }
  played.march([0], 43)
  played.march([3], 69)
  expect diary.replay() == played
  expect diary.moves.size == 2 and diary.last_team() == [3]
}

test "a team's march is saved with its members, and a lone leader's as it always was" {
  saved = `{"seed":4,"moves":[{"march":[0,43]},{"team_march":[[1,3],69]}]}`
  var diary = Diary { seed: 4, moves: [move_for([0], 43), move_for([1, 3], 69)] }
  expect json.encode(diary) == saved and json.decode<Diary>(saved) == diary
  var played = Game(4)
  played.march([0], 43)
  played.march([1, 3], 69)
  expect diary.replay() == played
  diary.moves.push(:summer)
  expect diary.last_team() == [1, 3]
}

test "a replay stops at a move that breaks the rules" {
  var diary = Diary {
    seed: 4,
    moves: [
      :march(0, 43),
      each(Move.summer, Move.march(-1, 69), Move.team_march([], 69), Move.team_march([1, 5], 69)),
      :march(0, 69),
    ],
  }

  expect diary.replay().place == 43
  expect diary.moves == [:march(0, 43)]
}

test "going back to autumn keeps the earlier winters" {
  expect Diary { seed: 4, moves: [:march(0, 1)] }.back_to_autumn().moves.is_empty()
  moves: List<Move> = [:march(0, 1), :summer, :march(0, 2), :summer, :march(0, 3)]
  expect Diary { seed: 4, moves }.back_to_autumn().moves == moves[..4]
}

test "a whole game comes back from its saved text, with every move" {
  set_time_limit(120s)
  var loaded = json.decode<Diary>(json.encode(player.diary_of(4, 5 * year_moves)))
  expect loaded.replay() == player.play_out(4, it => player.choose_goal(it))
  expect loaded.moves.size == 5 * year_moves
}

// If any of the rest fails, the change would alter the games that people have saved.
test "a game that was saved by an earlier version plays out as it did then" {
  var saved = fixtures.saved_game(5 * year_moves)
  played = saved.replay()
  expect played.phase == :finished and saved.moves.size == 5 * year_moves
  expect played.years.map(year => (year.deaths, year.fat_left, year.calves))
    == [(0, 462, 2), (0, 656, 4), (0, 272, 2), (3, 277, 2), (2, 405, 2)]
}

test "a valley's number gives the land and the weather that it always has" {
  var numbers = List<Int>()
  for seed in 1..100_000 by 672 {
    laid_out = land.generate(seed)
    numbers.push(laid_out.home)
    for site in laid_out.sites { numbers.extend([Int(site.ground), site.snow, site.grass]) }
    for winter in 1..=5 {
      numbers.extend(weather.forecast(seed, winter).map(night => Int(night)))
    }
  }

  var checksum = 0
  for number in numbers { checksum = (31 * checksum + number) % 1_000_000_007 }
  expect checksum == 146_568_283
}

// A save doesn't hold its routes, so even the choice between two that are as tiring has to last.
// This checksum was taken before there were teams.
test "a lone leader takes the routes that it always has, however thin it is" {
  set_time_limit(120s)
  var checksum = 0
  for seed in 0..40 {
    var rng = random.new(seed), crowd = herd.founders()
    for number in 0..rng.below(20) { crowd.animals.push(copy crowd.animals[number]) }
    for edit animal in crowd.animals {
      animal.fat.spend(rng.below(animal.fat.amount), :cold, Date { winter: 1, day: 0 })
    }

    var played = game.start(seed, land.generate(seed), crowd)
    for _ in 0..30 {
      (leader, goals) = (rng.below(played.herd.animals.size), grid.within(4, played.place))
      path: List<Place> = (played.march([leader], goals[rng.below(goals.size)]).path) catch _ { [] }
      for number in path.map(place => Int(place)) + fixtures.fat_of(played) {
        checksum = (31 * checksum + number) % 1_000_000_007
      }
    }
  }

  expect checksum == 732_517_344
}
