import ./fixtures { fat_of, plain_game, year_moves }
import ./player

const bull = 0
const cow = 1
const yearling = 2
const elder = 4

test "a day out: break a trail, sweep, graze, and walk back to the vent for nothing but the steps" {
  var game = plain_game()
  game.march([cow], 2)

  // The cow pays 21 to lead. Each pays 2 to walk and 2 to sweep, and the thinnest share 50 of
  // grass.
  expect fat_of(game) == [116, 90, 90, 96, 89, 74]
  expect game.pasture.grass_at(2) == 0 and game.phase == :dusk

  // Each pays 2 to walk, and 8 for a frosty night at a vent.
  game.march([cow], 0)
  expect fat_of(game) == [106, 80, 80, 86, 79, 64]
  expect game.date.day == 2 and game.phase == :morning
}

test "a meadow is swept once, and not at all for scraps" {
  var land = fixtures.plain_land()
  land.sites[2].grass = 500
  land.sites[1].grass = 12
  var game = start(1, land, herd.founders())
  for goal in [1, 1, 2, 2, 2] { game.march([cow], goal) }
  expect game.pasture.grass_at(1) == 12
  expect game.herd.animals[bull].fat.entries.count(entry => entry.reason == :sweeping) == 1
  expect game.herd.animals[bull].fat.entries.count(entry => entry.reason == :grazing) == 2
}

test "nobody grazes at dusk" {
  var game = plain_game()
  game.march([cow], 1)
  game.march([cow], 2)
  expect game.pasture.grass_at(2) == 50
}

test "a leader is never sent to its death" {
  var game = plain_game()
  game.herd.animals[yearling].fat.spend(57, :cold, game.date)
  expect game.plan([yearling], 2).toll.breaking == 20
  game.herd.animals[yearling].fat.spend(1, :cold, game.date)
  expect game.march([yearling], 2) fails Refusal.leader_too_thin(22)
  expect game.march([99], 2) fails Refusal.no_leader
  expect game.march([bull], 13) fails Refusal.no_route
}

test "a leader that can't break the straight way to a meadow goes round by the creek" {
  // In the fourth winter, the straight way to Elk Park would take 109 of the cow's 79 fat.
  var saved = fixtures.saved_game(3 * year_moves + 20)
  var game = saved.replay()
  path = game.march([cow], 43).path
  expect path.any(place => game.valley.ground(place) == :creek) and game.herd.head_count() == 14
}

test "of two ways that are as tiring, the herd takes one that its leader survives" {
  // The short cut costs the cow 14 + 1, and the open trail costs each of the fourteen 2.
  var large = fixtures.founders_with([120, 15, 80, 100, 90, 60])
  large.animals.grow_by(8, copy large.animals[bull])
  var game = start(1, Land { ..fixtures.plain_land(), home: 1 }, large)
  game.valley.tread([1, 14, 2], 0)
  expect game.march([cow], 2).path == [1, 14, 2]
}

test "the dead can't lead, even where there's no trail to break" {
  var game = plain_game()
  game.march([cow], 1)
  game.herd.animals[cow].fat.spend(999, :cold, game.date)
  expect game.march([cow], each(0, 1, 2)) fails Refusal.no_leader
}

test "a team can't be empty, or have a calf, the dead or a stranger in it" {
  var game = plain_game()
  game.herd.animals[elder].fat.spend(999, :cold, game.date)
  team: List<Int> = each([], [cow, 5], [cow, elder], [cow, 6])
  expect game.march(team, 0) fails Refusal.no_leader
}

test "naming a member twice, as a damaged save might, doesn't double what it can spare" {
  var game = start(1, fixtures.plain_land(), fixtures.founders_with([120, 20, 80, 100, 90, 60]))
  expect game.march([cow, cow], 2) fails Refusal.team_too_thin
}

test "a march may cross the whole valley" {
  var game = plain_game()
  game.valley.known = Set.of(grid.places)
  game.herd.animals[bull].fat.gain(200, :grazing, game.date)

  // The first step is through one foot of snow, and the other 16 are through two.
  journey = game.march([bull], 129)
  expect journey.path.size == 18 and game.place == 129
  expect fat_of(game) == [320 - (11 + 16 * 15) - 17, 83, 63, 83, 73, 43]
}

test "a herd that sleeps in the open with nothing to eat is lost" {
  var game = plain_game()
  while game.is_winter() { game.march([bull], 1) }
  expect game.phase == :lost and game.date.day == 8
  expect game.march([bull], 1) fails Refusal.out_of_season
  expect game.pass_summer() fails Refusal.out_of_season
}

test "summer brings calves, grass and bare ground, and the herd remembers the valley" {
  var land = fixtures.plain_land()
  land.sites[0].grass = 5000
  var game = start(1, land, herd.founders())
  game.march([elder], 2)
  while game.is_winter() { game.march([bull], 0) }
  expect game.phase == :spring and game.pasture.grass_at(2) == 0

  // Each was as fat as it could be, until the last night took 7.
  expect fat_of(game) == [153, 133, 103, 133, 113, 73]
  game.pass_summer()
  expect game.years == [Year { survivors: 6, deaths: 0, fat_left: 708, calves: 4 }]
  expect fat_of(game) == [120, 100, 120, 100, 90, 80, 60, 60, 60, 60]
  expect game.pasture.grass_at(2) == 50 and game.valley.snow == Snowpack()
  expect game.valley.known.has(5) and game.date == Date { winter: 2, day: 1 }
}

test "a herd that never leaves its vent starves in its first winter" {
  game = player.play_out(each(0..5), it => it.place)
  expect game.phase == :lost and game.years.is_empty()
}

test "linking vents to meadows grows the herd, and camping on the meadows doesn't" {
  set_time_limit(120s)
  seed = each(0..3)
  linked = player.play_out(seed, it => player.choose_goal(it))
  expect linked.phase == :finished and linked.years.size == 5 and linked.herd.head_count() >= 11
  camped =
    player.play_out(seed, it => if it.phase == :dusk { it.place } else { player.choose_goal(it) })
  expect camped.herd.head_count() == 0
}
