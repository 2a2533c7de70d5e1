// Double clicks, wherever a move is made.
import json
import test_tabs { BrowserTab, css, wait }
import ./places/valley_4
import ./places/valley_71 { elk_park, first_morning, second_morning }
import ./paint/geometry { center }
import ./rules/diary { Diary, Move }
import ./rules/fixtures { saved_game, winter_moves }
import ./steps {
  choose, open_saved, past_double_click, past_double_key, put_save, save_of, standing, tap_map,
}

with test_tabs

fn twice(gap: Duration, press: fn()) {
  press()
  wait(gap)
  press()
}

test "a slow double click repeats one day, and two separate clicks repeat two" {
  (gap, day, fat): (Duration, Text, Text) =
    each((470ms, "3 of 16", "612"), (past_double_click, "4 of 16", "634"))
  tab = open_saved(second_morning)
  twice(gap, () => tab.click(css("#repeat")))
  expect standing(tab)[1] == day and standing(tab)[3] == fat
}

test "a slow double click grazes a meadow, and doesn't sleep on it too" {
  tab = open_saved(first_morning)
  choose(tab, "Elk Park")
  twice(470ms, () => tab.click(css("#march")))
  expect standing(tab)[1..4] == ["1 of 16", "6", "612"] and tab.is_visible("Sleep here")
}

test "a slow double tap on the map only chooses" {
  tab = open_saved(first_morning)
  tab.resize(390, 844)
  twice(470ms, () => tap_map(tab, center(elk_park)))
  expect tab.texts(css(".bill h3 span, #march")) == ["Elk Park", "Go and graze"]
}

type Control = go | repeat | map | outcome | start

fn press_on(tab: BrowserTab, control: Control, is_finger: Bool) {
  target = match control {
    :go => css("#march")
    :repeat => css("#repeat")
    :outcome => css(".outcome button")
    :start => css("dialog .primary")
    :map => {
      if is_finger {
        tap_map(tab, center(elk_park))
      } else {
        steps.click_map(tab, center(elk_park))
      }

      return
    }
  }

  if is_finger { tab.tap(target) } else { tab.click(target) }
}

// Each control comes first once and second once, since a move may put another under the pointer.
test "after any move, a click within 0.5 s makes no other, and one after 0.7 s does" {
  set_time_limit(120s)
  lost = valley_4.stayed_home(winter_moves)
  (saved, first, second): (Diary, Control, Control) = each(
    (first_morning, :go, :go),
    (second_morning, :repeat, :repeat),
    (first_morning, :map, :go),
    (saved_game(winter_moves - 1), :go, :outcome),
    (saved_game(winter_moves), :outcome, :go),
    (lost, :outcome, :go),
    (second_morning, :start, :go),
    (second_morning, :repeat, :map),
  )
  tab = open_saved(saved)
  for (gap, is_finger) in [
    (100ms, true),
    (500ms, false),
    (500ms, true),
    (past_double_click, false),
    (past_double_click, true),
  ] {
    put_save(tab, json.encode(saved))
    wait(1s)
    if first == :start { tab.click("New valley") }
    if first == :map { choose(tab, "Elk Park") }
    press_on(tab, first, is_finger)
    after_one = save_of(tab)
    expect after_one != json.encode(saved)
    if second == :map { choose(tab, "Elk Park") }
    wait(gap)
    press_on(tab, second, is_finger)
    expect (gap, save_of(tab) == after_one) == (gap, gap <= 500ms)
  }
}

test "two presses of a key make two moves, even when they're as quick as a slow double click" {
  tab = open_saved(first_morning)
  twice(past_double_key, () => tab.press("g"))
  wait(past_double_key)
  twice(past_double_key, () => tab.press("r"))
  expect standing(tab)[1] == "4 of 16"
}
