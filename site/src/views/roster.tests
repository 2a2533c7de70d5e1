import json
import test_tabs { BrowserTab, css, wait }
import ../paint/geometry { center }
import ../places/valley_4
import ../places/valley_71
import ../rules/diary { Diary, Move }
import ../rules/fixtures { saved_game, winter_moves, year_moves }
import ../rules/grid { Place }
import ../rules/quote
import ../steps {
  bill, choose, click_map, lead_with, march, open_game, open_saved, past_double_key, put_save,
}

with test_tabs

test "each animal shows what it would pay to lead, and the chosen one pays it" {
  tab = open_game()
  choose(tab, "Elk Park")
  expect tab.texts(css(".animal small")) == [
    "bull · leads for 15", "cow · leads for 14", "yearling · leads for 16", "cow · leads for 14",
    "elder · leads for 16", "calf · can't lead yet",
  ]

  // Each eats its fill, less 3 for walking and 3 for sweeping.
  lead_with(tab, "Sage")
  expect bill(tab).starts_with("Sage breaks trail −14 ")
  expect tab.texts(css(".animal .fat"))
    == ["120 +18", "100 +2", "80 +14", "100 +16", "90 +14", "60 +12"]
  march(tab)
  expect tab.texts(css(".animal .fat"))
    == ["138 −15", "102 −15", "94 −15", "116 −15", "104 −15", "72 −15"]
}

test "a calf can't be given the lead" {
  tab = open_game()
  expect tab.is_disabled("Clover leads") and not tab.is_disabled("Flint leads")
  expect tab.is_checked("Boulder leads")
}

test "a leader that's too thin is refused, and another can take over" {
  set_time_limit(120s)
  tab = open_game()
  for _ in 0..16 { march(tab) }
  lead_with(tab, "Flint")
  click_map(tab, center(68))
  expect bill(tab)
    == "Flint needs more than 29 fat to break a trail there. Choose another leader, or a nearer place."
  expect tab.is_disabled(css("#march"))
  lead_with(tab, "Boulder")
  expect bill(tab) == "Boulder breaks trail −19 Walking 1 step −6 The herd's fat −25"
}

test "no price is shown for a lead that would be refused" {
  // After eight days at the vent, Flint hasn't the fat to break this step.
  tab = open_saved(valley_4.stayed_home(16))
  click_map(tab, center(68))
  expect tab.texts(css(".animal small"))[..3]
    == ["bull · leads for 19", "cow · leads for 21", "yearling · can't lead alone"]
}

test "no price is shown in spring" {
  tab = open_saved(saved_game(winter_moves))
  click_map(tab, center(68))
  expect tab.texts(css(".animal small"))[..3] == ["bull", "cow", "yearling"]
}

// The width of each part of the leader's bar, as a percentage of the whole.
fn bar_of_leader(tab: BrowserTab) -> List<F64> {
  whole = tab.bounding_box(css(".leader .bar")).width
  [1, 2].map(
    part => (
      100.0 * tab.bounding_box(css(".leader .bar > :nth-child({part})")).width / whole
    ).round()
  )
}

test "a bar shows the fat that's kept, and then what would be gained or lost" {
  // Of the 160 that he can carry, Boulder goes from 120 to 123, and then to 108.
  tab = open_game()
  choose(tab, "Elk Park")
  expect bar_of_leader(tab) == [75.0, 1.0] and tab.count(css(".leader .gained")) == 1
  march(tab)
  expect bar_of_leader(tab) == [67.0, 9.0] and tab.count(css(".leader .lost")) == 1
}

fn is_on_screen(tab: BrowserTab, selector: Str, height: F64) -> Bool {
  box = tab.bounding_box(css(selector))
  0.0 <= box.y and box.y + box.height <= height + 0.5
}

test "on a laptop, the roster counts the cards that are out of view, and says who leads" {
  // The fourth winter begins with 14 bison, of which six fit.
  set_time_limit(120s)
  tab = open_saved(saved_game(3 * year_moves))
  tab.resize(1366, 768)
  wait(2s)
  expect tab.texts(css(".more")) == ["↓ 8 more"] and is_on_screen(tab, ".more", 768.0)
  tab.scroll_by(css(".animals"), 0.0, 999.0)
  wait(2s)
  expect tab.texts(css(".more")) == ["↑ 8 more"]
  lead_with(tab, "Lupine")
  tab.scroll_by(css(".animals"), 0.0, -999.0)
  expect tab.texts(css(".leaders")) == ["Lupine leads alone."]
  expect is_on_screen(tab, ".leaders", 768.0)

  // The founders all fit.
  put_save(tab, json.encode(saved_game(0)))
  wait(2s)
  expect tab.count(css(".animal")) == 6 and tab.count(css(".more")) == 0
}

test "on a phone or in a short window, the leaders are named without scrolling" {
  set_time_limit(120s)
  (width, height) = each((360, 740), (1366, 600))
  tab = open_saved(saved_game(3 * year_moves))
  tab.resize(width, height)
  tab.press("c")
  expect tab.texts(css(".leaders")) == ["All 4 cows lead."]
  expect is_on_screen(tab, ".leaders", F64(height)) and not tab.overflows_horizontally(css("html"))
}

// The cards that show from top to bottom, with nothing over them, by their place in the roster.
fn whole_cards(tab: BrowserTab, height: Int) -> List<Int> {
  slot = tab.bounding_box(css(".animals"))
  (top, bottom) = (max(slot.y, 0.0), min(slot.y + slot.height, F64(height)))
  covers = tab.bounding_boxes(css(".leaders, .more"))
  var whole = List<Int>()
  for index, card in tab.bounding_boxes(css(".animal")) {
    is_inside = top - 0.5 <= card.y and card.y + card.height <= bottom + 0.5
    if is_inside and not covers.any(cover => cover.overlaps(card)) { whole.push(index) }
  }

  whole
}

fn scroll_to_roster(tab: BrowserTab) {
  tab.scroll_by(css("#who-leads"), 0.0, 9999.0)
  wait(1s)
}

test "on a short screen, under a bill that names a death, each card can be seen whole" {
  set_time_limit(120s)
  (width, height) = each((932, 430), (1024, 600))
  saved = Diary {
    seed: 71,
    moves: [:march(1, valley_71.elk_park), :march(1, valley_71.old_kettle)],
  }

  tab = open_saved(saved, is_touch_screen: true)
  tab.resize(width, height)
  for key in ["r", "r", "r", "r", "r", "r", "b"] {
    tab.press(key)
    wait(past_double_key)
  }

  choose(tab, "Coyote Bench")
  expect bill(tab).ends_with("The herd's fat +5 Sage would die.")
  scroll_to_roster(tab)
  expect whole_cards(tab, height).has(0)
  expect tab.texts(css(".animal small"))[0] == "bull · leads for 45"
  var seen = Set<Int>()
  for _ in 0..20 {
    for card in whole_cards(tab, height) { seen.add(card) }
    tab.scroll_by(css(".animals"), 0.0, 8.0)
  }

  expect seen.size == 6
}

// The fourth winter's 14 bison stay at their vent until some march would kill ten of them.
fn before_disaster() -> (Diary, Place) {
  var saved = saved_game(3 * year_moves)
  var played = saved.replay()
  loop {
    team = played.herd.members_of(:everyone)
    goal = grid.places.first_where(
      place => quote.offer(played, team, place) is :quoted(found) and found.deaths.size >= 10
    )
    if goal is some(place) { return (saved, place) }
    saved.moves.push(:team_march(team, played.place))
    played.march(team, played.place)
  }
}

test "in any window from 360 by 360 up, a whole row of cards shows under whatever is above it" {
  set_time_limit(120s)
  (saved, goal) =
    each(before_disaster(), (saved_game(winter_moves), 0), (saved_game(5 * year_moves), 0))
  tab = open_saved(saved, is_touch_screen: each(true, false))
  click_map(tab, center(goal))

  // A team that isn't a whole group has all of its names listed under the cards.
  if goal != 0 { steps.join_or_leave(tab, steps.leaders(tab)[0]) }
  for (width, height) in [
    (360, 360), (896, 360), (897, 360), (932, 430), (1024, 690), (1366, 640), (1366, 768),
    (1920, 360),
  ] {
    tab.resize(width, height)
    scroll_to_roster(tab)
    cards = tab.bounding_boxes(css(".animal"))
    whole = whole_cards(tab, height)
    expect (width, height, whole.is_empty()) == (width, height, false)
    expect tab.bounding_box(css(".animals")).height
      >= (cards.map(card => card.height).max() else 0.0)
  }
}
