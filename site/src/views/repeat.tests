// Repeating yesterday. Unless a test says otherwise, it's in valley 71.
import json
import test_tabs { BrowserTab, css, wait }
import ../paint/geometry { center }
import ../paint/scene
import ../places/valley_71 { coyote_bench, elk_park, first_morning, larkspur_flat, old_kettle }
import ../rules/diary { Diary, Move }
import ../rules/game { Game }
import ../rules/grid { Place }
import ../steps {
  click_map, fat_shown, leaders, ledger_rows, march, march_to, open_saved, past_double_click,
  past_double_key, put_save, save_of, standing,
}

with test_tabs

// A save in which the herd went to one place each morning, and slept at Old Kettle.
fn days_at(place: Place, leader: Int, days: Int) -> Diary {
  var played = Game(71), saved = first_morning
  for index in 0..2 * days {
    goal = if index % 2 == 0 { place } else { old_kettle }
    move = diary.move_for(played.herd.team([leader]), goal)
    move.make(edit played)
    saved.moves.push(move)
  }

  saved
}

// What the button says under its title, which is nothing if there's no button.
fn offered(tab: BrowserTab) -> Text { tab.texts(css("#repeat :is(small, b)")).join(" ") }

fn repeat(tab: BrowserTab) {
  tab.click(css("#repeat"))
  wait(past_double_click)
}

fn march_on_map(tab: BrowserTab, place: Place) {
  click_map(tab, center(place))
  wait(past_double_click)
  march(tab)
}

fn press_r(tab: BrowserTab) {
  tab.press("r")
  wait(past_double_key)
}

fn expect_r_does_nothing(tab: BrowserTab) {
  before = (tab.screen(), save_of(tab))
  press_r(tab)
  expect (tab.screen(), save_of(tab)) == before
}

test "the button comes on the second morning, and one press plays the day" {
  set_time_limit(120s)
  tab = open_saved(first_morning)
  for place in ["Elk Park", "Old Kettle"] {
    expect offered(tab) == ""
    expect_r_does_nothing(tab)
    march_to(tab, place)
  }

  expect offered(tab) == "Elk Park, then Old Kettle +60"
  repeat(tab)
  expect standing(tab)[1] == "3 of 16" and tab.is_visible("Where will the herd graze?")
  expect fat_shown(tab) == "108 118 94 118 104 70"
  tab.click("Boulder's ledger")
  expect ledger_rows(tab).filter(row => row.starts_with("Winter 1, day 2 |")) == [
    "Winter 1, day 2 | Night's cold | −7 | 108",
    "Winter 1, day 2 | Walking | −2 | 115",
    "Winter 1, day 2 | Grazing | +24 | 117",
    "Winter 1, day 2 | Walking | −2 | 93",
  ]
}

test "neither a reload nor a place that's chosen changes the day that R plays" {
  tab = open_saved(days_at(elk_park, 0, 1))
  repeat(tab)
  tab.reload()
  click_map(tab, center(larkspur_flat))
  expect offered(tab) == "Elk Park, then Old Kettle +22"
  press_r(tab)
  expect standing(tab)[1] == "4 of 16" and fat_shown(tab) == "117 117 101 117 111 71"
  for (place, grass) in [(elk_park, "No grass"), (larkspur_flat, "340 grass")] {
    click_map(tab, center(place))
    expect tab.texts(css(".bill small"))[0].starts_with(grass)
  }
}

test "the team that's chosen now leads, and breaks the trail that a storm has filled" {
  tab = open_saved(days_at(elk_park, 0, 3))
  expect offered(tab) == "Elk Park, then Old Kettle −84"
  repeat(tab)
  expect fat_shown(tab) == "103 103 87 103 97 57"
  expect offered(tab) == "Elk Park, then Old Kettle −104"
  tab.click("Cows")
  expect offered(tab) == "Elk Park, then Old Kettle −108"
  repeat(tab)
  expect fat_shown(tab) == "92 71 76 71 86 46"
  tab.reload()
  expect leaders(tab) == ["Sage", "Willow"]
}

test "a day that its leader can't bear is refused, until another takes over" {
  set_time_limit(120s)
  tab = open_saved(days_at(coyote_bench, 2, 1))
  for figure in ["+12", "+12", "−6"] {
    expect offered(tab) == "Coyote Bench, then Old Kettle {figure}"
    repeat(tab)
  }

  expect fat_shown(tab) == "133 105 45 105 87 49"
  expect offered(tab) == "Coyote Bench, then Old Kettle can't" and tab.is_disabled(css("#repeat"))
  expect_r_does_nothing(tab)
  click_map(tab, center(coyote_bench))
  roles = tab.texts(css(".animal small"))
  expect roles[2] == "yearling · can't lead alone" and roles[5] == "calf · can't lead yet"
  steps.lead_with(tab, "Boulder")
  expect offered(tab) == "Coyote Bench, then Old Kettle −57"
  repeat(tab)
  expect fat_shown(tab) == "89 104 42 104 84 44"
}

test "both places may be where the herd stands, and bare" {
  tab = open_saved(first_morning)
  for _ in 0..2 { march(tab) }
  expect tab.texts(css("#repeat strong")) == ["Same as yesterday"]
  expect offered(tab) == "Old Kettle, then Old Kettle −42"
  repeat(tab)
  expect fat_shown(tab) == "105 85 65 85 75 57"
}

test "a game that was saved before there was a button has one" {
  tab = open_saved(first_morning)
  put_save(tab, `{"seed":71,"moves":[{"march":[0,84]},{"march":[0,84]}]}`)
  tab.reload()
  expect offered(tab) == "Elk Park, then Elk Park +60"
  repeat(tab)
  expect fat_shown(tab) == "99 109 85 109 95 61"
}

test "a winter's last day can be repeated, and the next winter's first has no yesterday" {
  set_time_limit(240s)
  tab = open_saved(first_morning)
  tab.click("Everyone")
  var last_offer = ""
  for (place, days) in [(elk_park, 3), (larkspur_flat, 3), (coyote_bench, 5), (old_kettle, 5)] {
    march_on_map(tab, place)
    march_on_map(tab, old_kettle)
    for _ in 1..days {
      last_offer = offered(tab)
      repeat(tab)
    }
  }

  expect last_offer == "Old Kettle, then Old Kettle −48"
  expect tab.is_visible("Spring has come") and fat_shown(tab) == "37 35 33 35 34 21"
  expect offered(tab) == ""
  expect_r_does_nothing(tab)
  tab.click("On to winter 2")
  wait(past_double_click)
  expect standing(tab)[..2] == ["2 of 5", "1 of 16"] and offered(tab) == ""
  expect_r_does_nothing(tab)
}

// On the third morning Sage has 3 fat, and dies on the way to 86.
test "a repeated day leaves the page and the save as its two marches do by hand" {
  set_time_limit(120s)
  (place, leader, picked, led_by): (Place, Int, Text, Text) = each(
    (elk_park, 0, "Cows", "Sage Willow"),
    (86, 1, "Cows", "Willow"),
    (86, 1, "Sage", "Boulder"),
  )
  tab = open_saved(days_at(place, leader, 2))
  var outcomes = List<(Text, Text?)>()
  for is_by_hand in [true, false] {
    put_save(tab, json.encode(days_at(place, leader, 2)))
    if picked == "Cows" { tab.click("Cows") }
    if is_by_hand {
      march_on_map(tab, place)
      march_on_map(tab, old_kettle)
    } else {
      repeat(tab)
    }

    outcomes.push((tab.screen(), save_of(tab)))
    tab.reload()
    outcomes.push((tab.screen(), save_of(tab)))
  }

  expect outcomes.all(outcome => outcome == outcomes[0])
  expect standing(tab)[1] == "4 of 16" and leaders(tab).join(" ") == led_by
}

test "the button names those that would die, in the morning or at night" {
  tab = open_saved(days_at(35, 0, 3))
  expect offered(tab).ends_with(", then Old Kettle. Boulder and Clover would die. −90")
  repeat(tab)
  expect tab.texts(css(".news"))[0].starts_with("Boulder and Clover died.")
}

test "if only the second march would be refused, the first isn't made" {
  // Boulder is the last of the herd, and the morning's walk would kill him.
  tab = open_saved(days_at(35, 2, 3))
  expect offered(tab).ends_with(" can't") and tab.is_disabled(css("#repeat"))
  expect_r_does_nothing(tab)
  click_map(tab, center(35))
  expect steps.bill(tab).ends_with("Boulder would die.") and tab.is_enabled(css("#march"))
}

test "a press in a tab that's behind only catches up" {
  tab = open_saved(days_at(elk_park, 0, 1))
  elsewhere = json.encode(days_at(larkspur_flat, 0, 2))
  put_save(tab, elsewhere, is_heard: false)
  tab.double_click(css("#repeat"))
  expect save_of(tab) == elsewhere and offered(tab).starts_with("Larkspur Flat, then Old Kettle")
}

// Whether the map has the leader's mark where Boulder stands in the huddle at this place.
fn is_marked_at(tab: BrowserTab, place: Place) -> Bool {
  boulder = scene.at_rest(Game(71), [0]).cast[0]
  (red, _, blue) = steps.map_color(tab, steps.mark_of(boulder, place))
  red > 2 * blue
}

// With less motion, the map shows how each scene ends. Each walk's scene lasts 1250 ms.
test "the map plays the morning's march, and then the evening's" {
  set_time_limit(120s)
  tab = open_saved(days_at(elk_park, 0, 1))
  tab.set_reduced_motion(true)
  tab.set_frame_rate(4)
  wait(1s)
  tab.click(css("#repeat"))
  wait(700ms)
  expect is_marked_at(tab, elk_park) and not is_marked_at(tab, old_kettle)
  wait(1250ms)
  expect is_marked_at(tab, old_kettle) and not is_marked_at(tab, elk_park)
}

test "on a laptop, the button and the six founders' cards all fit" {
  tab = open_saved(each(days_at(elk_park, 0, 1), days_at(35, 0, 3)))
  tab.resize(1366, 768)
  wait(2s)
  expect tab.count(css(".animal")) == 6 and tab.count(css(".more")) == 0
  roster = tab.bounding_box(css(".animals"))
  expect tab.bounding_boxes(css(".animal")).all(card => bottom(card) <= bottom(roster) + 0.5)
  expect tab.bounding_boxes(css("#repeat, .news, .roster")).all(box => bottom(box) <= 768.0)
}

fn bottom(box: test_tabs.BoundingBox) -> F64 { box.y + box.height }

test "on a phone the button fits, and the orders stay put when it goes" {
  tab = open_saved(days_at(elk_park, 0, 1))
  tab.resize(360, 740)
  expect not tab.overflows_horizontally(css("html")) and tab.is_visible(css("#repeat"))
  height = tab.bounding_box(css(".under-map")).height
  march(tab)
  expect (tab.bounding_box(css(".under-map")).height - height).abs() < 1.0 and offered(tab) == ""
}
