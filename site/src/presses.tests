// Double clicks, wherever a move is made.
import test_tabs { BrowserTab, css, wait }
import ./paint/geometry { center }
import ./rules/diary { Diary }
import ./rules/grid { Place }
import ./steps { choose, open_saved, standing, tap_map }

with test_tabs

// These are places in valley 71.
const old_kettle: Place = 58
const elk_park: Place = 84

const first_morning = Diary { seed: 71 }
const second_morning = Diary { seed: 71, moves: [:march(0, elk_park), :march(0, old_kettle)] }

fn twice(gap: Duration, press: fn()) {
  press()
  wait(gap)
  press()
}

test "a slow double click repeats one day, and two separate clicks repeat two" {
  (gap, day, fat): (Duration, Text, Text) =
    each((470ms, "3 of 16", "612"), (700ms, "4 of 16", "634"))
  tab = open_saved(second_morning)
  twice(gap, () => tab.click(css("#repeat")))
  expect standing(tab)[1] == day and standing(tab)[3] == fat
}

test "a slow double click grazes a meadow, and doesn't sleep on it too" {
  tab = open_saved(first_morning)
  choose(tab, "Elk Park")
  twice(470ms, () => tab.click(css("#march")))
  expect standing(tab)[1..4] == ["1 of 16", "6", "612"] and tab.is_visible("Sleep here")
}

test "a slow double tap on the map only chooses" {
  tab = open_saved(first_morning)
  tab.resize(390, 844)
  twice(470ms, () => tap_map(tab, center(elk_park)))
  expect tab.texts(css(".bill h3 span, #march")) == ["Elk Park", "Go and graze"]
}
