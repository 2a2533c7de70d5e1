import ../rules/fixtures { plain_game, winter_moves }
import ../rules/player
import ./animals

test "a morning's march is a walk, and an evening's ends in a night" {
  var played = plain_game()
  expect of_march(played, [0], [0]).is_empty()
  expect of_march(played, [0], [0, 1]).map(scene => scene.hour) == [:day]
  played.march([0], 1)
  scenes = of_march(played, [0], [1, 2])
  expect scenes.map(scene => scene.hour) == [:dusk, :night]
  expect scenes[1].path == [2] and scenes[1].valley.snow.trails.size == 2
}

test "the leader goes first, and the rest follow in order" {
  expect cast_of(plain_game(), [2]).map(actor => actor.rank) == [1, 2, 0, 3, 4, 5]
}

test "a team's members are marked, and go first" {
  played = game.start(1, fixtures.plain_land(), fixtures.founders_with([120, 100, 0, 100, 90, 60]))
  expect cast_of(played, [1, 4]).map(actor => (actor.rank, actor.is_leader))
    == [(2, false), (0, true), (3, false), (1, true), (4, false)]
}

test "the night's scene shows as much ground as the team has seen" {
  var played = plain_game()
  played.march([0], 0)
  night = of_march(played, [1, 4], [0, 1, 2])[1]
  played.march([1, 4], 2)
  expect night.valley.known == played.valley.known and night.valley.known.has(5)
}

test "every animal starts and ends at its spot in the huddle" {
  actor = each(cast_of(plain_game(), [2]))
  (progress, place) = each((0.0, Place(30)), (1.0, Place(32)))
  walker = animals.figure(actor, 6, [30, 31, 32], progress, :standing)
  stander = animals.figure(actor, 6, [place], 1.0, :standing)
  expect (walker.at.x - stander.at.x).abs() < 0.01 and walker.pose == :standing
}

test "the calves are in the picture as soon as spring comes" {
  var saved = player.diary_of(4, winter_moves)
  spring = at_rest(saved.replay(), [0])
  expect spring.is_spring and spring.cast.map(actor => actor.kind)[6..] == [:calf, :calf]
}

test "the map labels known meadows with the grass that's left" {
  var played = Game(4)
  expect at_rest(played, [0]).meadows().map(((_, grass)) => grass) == [400, 360, 720, 320, 680]
  played.march([0], 43)
  expect at_rest(played, [0]).meadows().has((43, 400 - 126))
}
