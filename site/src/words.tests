import ./rules/fixtures { plain_game }

fn caption_of(goal: Place) -> List<Text> {
  caption(plain_game(), [1], goal, quote.offer(plain_game(), [1], goal))
}

test "the map's caption prices a march, and gives away nothing that's in the mist" {
  expect caption_of(2) == ["Meadow", "50 grass, 2 ft of snow", "Route costs 33 · +5 fat in all"]
  expect caption_of(13) == ["Crag", "Too steep to climb"]
  expect caption_of(99) == ["Unknown ground", "Walk closer to see it"]
}

test "a refusal names a lone leader, or else the team" {
  played = game.start(1, fixtures.plain_land(), fixtures.founders_with([120, 9, 80, 9, 90, 60]))
  (team, said): (List<Int>, Text) =
    each(([1], "Sage is too thin to lead"), ([1, 3], "The team is too thin to lead"))
  expect caption(played, team, 2, quote.offer(played, team, 2)).last() == said
}

test "the leaders are named, or else counted if they're a large group" {
  var crowd = herd.founders()
  crowd.animals.grow_by(2, copy crowd.animals[1])
  played = game.start(1, fixtures.plain_land(), crowd)
  expect who_leads(played, [2]) == "Flint leads alone."
  expect who_leads(played, [0, 1, 2, 3]) == "Boulder, Sage, Flint and Willow lead."
  expect who_leads(played, [1, 3, 6, 7]) == "All 4 cows lead."
  expect who_leads(played, [0, 1, 2, 3, 4, 6, 7]) == "All 7 that can lead take turns."
}

test "the button says that the herd will graze, if a death on the way makes the grass worth it" {
  var land = fixtures.plain_land()
  land.sites[2].grass = 12
  var played = game.start(1, land, fixtures.founders_with([120, 100, 80, 100, 90, 1]))
  expect order(:morning, quote.offer(played, [1], 2)) == "Go and graze"
  played.march([1], 2)
  expect played.pasture.grass_at(2) == 0
}

type Scraps = Int where 1 <= it <= 30

test "the button says what a morning's march then does" (fat: [Scraps; 6], grass: Scraps) {
  var land = fixtures.plain_land()
  land.sites[1].grass = grass
  var played = game.start(1, land, fixtures.founders_with(fat.map(amount => Int(amount))))
  said = order(:morning, quote.offer(played, [1], 1))
  played.march([1], 1) catch _ {
    expect said == "Can't go there"
    return
  }

  expect said == if played.pasture.grass_at(1) < grass { "Go and graze" } else { "Go, unfed" }
}

// Many of these die on the way, and Sage can't always bear to lead.
type Thin = Int where 0 <= it <= 4

test "grass is called not worth sweeping just when the march leaves it buried" (
  fat: [Thin; 5],
  grass: Scraps,
) {
  (goal, leader_fat): (Place, Int) = (each(0, 1, 2), each(9, 100))
  var land = fixtures.plain_land()
  land.sites[goal].grass = grass
  amounts = fat.map(amount => Int(amount))
  var played =
    game.start(1, land, fixtures.founders_with(amounts[..1] + [leader_fat] + amounts[1..]))
  said = caption(played, [1], goal, quote.offer(played, [1], goal))[1]
  is_buried = {
    played.march([1], goal)
    not played.valley.snow.swept.has(goal)
  } catch _ {
    grass <= 2 * played.herd.head_count()
  }

  depth = if goal == 0 { "no snow" } else { "2 ft of snow" }
  expect said == "{grass} grass, {if is_buried { "not worth sweeping" } else { depth }}"
}

test "a herd that would die on the way leaves the grass buried" {
  var land = fixtures.plain_land()
  land.sites[1].grass = 30
  var last = game.start(1, land, fixtures.founders_with([44, 0, 0, 0, 0, 0]))
  for goal in [Place(0), Place(2)] { last.march([0], goal) }
  expect fixtures.fat_of(last)[0] == 1
  expect caption(last, [0], 1, quote.offer(last, [0], 1))[1] == "30 grass, not worth sweeping"
}

test "grass with no snow on it isn't buried, even for a herd that can eat no more" {
  var sated = fixtures.founders_with([120, 0, 0, 0, 0, 0])
  sated.animals[0].fat.gain(40, :grazing, Date { winter: 1, day: 0 })
  played = game.start(1, fixtures.plain_land(), sated)
  expect caption(played, [0], 0, quote.offer(played, [0], 0))[1..]
    == ["4 grass, no snow", "Route costs 0 · 0 fat in all"]
}

expect join_names(["Sage"]) == "Sage"
expect join_names(["Sage", "Flint", "Willow"]) == "Sage, Flint and Willow"

expect date(Date { winter: 5, day: 0 }) == "Autumn 5"
expect date(Date { winter: 5, day: 17 }) == "Spring 5"
