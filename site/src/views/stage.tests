import test_tabs { BrowserTab, css, wait }
import ../paint/geometry { center }
import ../paint/scene
import ../places/valley_4 { crag, creek, elk_park, hidden_meadow, mist, old_kettle }
import ../places/valley_71
import ../rules/fixtures { winter_moves }
import ../rules/game { Game }
import ../rules/land { Ground }
import ../steps {
  bill, click_map, map_color, march, march_to, open_game, past_double_click, past_double_key,
  point_on_map, pointed_blue, tap_map,
}

with test_tabs

const chosen_orange = (0xe8, 0x82, 0x0e)
const depth_blue = (0x24, 0x50, 0x8f)
const leader_orange = (0xf0, 0x8a, 0x1c)
const spring_green = (0xdf, 0xe2, 0x8a)
const swept_gold = (0xb3, 0x9a, 0x4e)

test "pointing draws a route, a click chooses it, and a second click takes it" {
  tab = open_game()
  point_on_map(tab, center(elk_park))
  wait(2s)
  expect map_color(tab, center(elk_park)) == pointed_blue
  expect tab.is_visible("Graze here")
  click_map(tab, center(elk_park))
  wait(1s)
  expect map_color(tab, center(elk_park)) == chosen_orange
  expect tab.is_visible("Go and graze")
  click_map(tab, center(elk_park))
  expect tab.attribute(css("canvas"), "aria-label")
    == "A map of the valley. The herd is at: Elk Park."
}

test "pointing at one place while another is chosen shows both routes, and G takes the chosen one" {
  tab = steps.open_saved(valley_71.first_morning)
  steps.choose(tab, "Coyote Bench")
  point_on_map(tab, center(valley_71.elk_park))
  wait(2s)
  expect map_color(tab, center(valley_71.coyote_bench)) == chosen_orange
  expect map_color(tab, center(valley_71.elk_park)) == pointed_blue
  expect steps.billed(tab) == "Coyote Bench +27"
  tab.press("g")
  expect steps.standing(tab)[3] == "577"
}

test "a click elsewhere only changes the choice, and one on the sky clears it" {
  tab = open_game()
  click_map(tab, center(elk_park))
  click_map(tab, center(creek))
  expect bill(tab) == "Walking 1 step −12 The herd's fat −12" and tab.is_visible("Go, unfed")
  click_map(tab, Point { x: 500.0, y: 40.0 })
  expect tab.is_visible("Graze here")
}

test "the herd won't march onto a crag or into the mist" {
  tab = open_game()
  for place in [crag, crag, mist, mist] {
    click_map(tab, center(place))
    expect bill(tab) == "The herd knows no way there that Boulder can lead."
    expect tab.is_disabled(css("#march")) and tab.is_visible("Where will the herd graze?")
  }
}

test "the button doesn't offer to graze a meadow that's hidden in the mist" {
  tab = open_game()
  click_map(tab, center(hidden_meadow))
  expect tab.texts(css("#march")) == ["Can't go there"]
}

test "the page reads the same for a place in the mist, whatever its ground" {
  set_time_limit(120s)
  tab = open_game()
  if each(false, true) { march(tab) }
  valley = Game(4).valley
  hidden = grid.places.filter(place => not valley.known.has(place))
  var screens = Set<Text>()
  for ground in Ground.all {
    place = hidden.first_where(it => valley.ground(it) == ground) else panic("valley 4 hides each")
    click_map(tab, center(place))
    screens.add(tab.screen())
  }

  expect screens.size == 1 and tab.is_visible("Unknown ground")
}

// Snow is bluish, and bare earth is brown. A drifted trail is patchy, so this looks along it.
fn is_earth(tab: BrowserTab, at: Point) -> Bool {
  colors =
    [-2.0, -1.0, 0.0, 1.0, 2.0].map(shift => map_color(tab, at.plus(shift * 2.0, -shift * 2.5)))
  colors.count(((red, _, blue)) => blue + 15 < red < 200) >= 3
}

// This looks along a line, for the ground between the tufts.
fn has_ground(tab: BrowserTab, meadow: Place, color: (Int, Int, Int)) -> Bool {
  offsets = List.filled_by(15, index => -2.0 * F64(index))
  offsets.any(x => map_color(tab, center(meadow).plus(x, 0.0)) == color)
}

test "a trail and a swept meadow are on the map until a storm buries them" {
  set_time_limit(120s)
  tab = open_game()
  on_trail = center(creek).toward(center(elk_park), 0.42)
  wait(2s)
  expect not is_earth(tab, on_trail) and not has_ground(tab, elk_park, swept_gold)
  march_to(tab, "Elk Park")
  march_to(tab, "Old Kettle")
  march_to(tab, "Elk Park")
  march_to(tab, "Old Kettle")
  wait(5s)
  expect is_earth(tab, on_trail) and has_ground(tab, elk_park, swept_gold)

  // The storm comes on the fifth night.
  for _ in 0..6 { march(tab) }
  wait(6s)
  expect not is_earth(tab, on_trail) and not has_ground(tab, elk_park, swept_gold)
}

test "pointing at a suggestion finds it on the map" {
  tab = open_game()
  tab.hover(css(".choice strong", text: "Elk Park"))
  wait(2s)
  expect map_color(tab, center(elk_park)) == pointed_blue
}

test "with less motion, the map keeps up but the steam stands still" {
  tab = open_game()
  tab.set_reduced_motion(true)
  march_to(tab, "Elk Park")
  march_to(tab, "Old Kettle")
  wait(4s)
  in_steam = center(old_kettle).plus(4.0, -55.0)
  before = map_color(tab, in_steam)
  wait(2s)
  expect map_color(tab, in_steam) == before and has_ground(tab, elk_park, swept_gold)
}

test "the route on the map goes the way that the herd would" {
  // To Larkspur Flat, the pines at 83 are an easier way than the deep snow at 82.
  tab = open_game()
  wait(2s)
  on_ways = [Place(83), Place(82)].map(way => center(way).toward(center(95), 0.2))
  before = on_ways.map(point => map_color(tab, point))
  steps.choose(tab, "Larkspur Flat")
  wait(1s)
  expect map_color(tab, on_ways[0]) != before[0] and map_color(tab, on_ways[1]) == before[1]
}

test "the snow's depth is painted on a step that needs breaking" {
  // This looks between the number and the "ft".
  tab = open_game()
  middle = center(creek).toward(center(elk_park), 0.5)
  steps.choose(tab, "Elk Park")
  wait(2s)
  expect [-6.0, -4.0, -2.0].any(x => map_color(tab, middle.plus(x, 0.0)) == depth_blue)
}

test "spring's picture has the known meadows, and no others" {
  var saved = fixtures.saved_game(winter_moves)
  valley = saved.replay().valley
  tab = steps.open_saved(saved)
  wait(3s)
  meadows = grid.places.filter(place => valley.ground(place) == :meadow)
  shown = meadows.filter(place => has_ground(tab, place, spring_green))
  expect shown == meadows.filter(place => valley.known.has(place)) and 0 < shown.size < meadows.size
}

test "each member of the team has a mark on the map, and no other animal has" {
  tab = open_game()
  tab.set_reduced_motion(true)
  tab.click("Cows")
  wait(2s)
  marked = scene.at_rest(Game(4), [1, 3]).cast
    .map(actor => map_color(tab, steps.mark_of(actor, old_kettle)) == leader_orange)
  expect marked == [false, true, false, true, false, false]
}
