// Double clicks and held keys, wherever a move is made.
import json
import test_tabs { BrowserTab, css, wait }
import ./paint/geometry { center }
import ./places/valley_4
import ./places/valley_71 { elk_park, first_morning, larkspur_flat, second_morning }
import ./rules/diary { Diary }
import ./rules/fixtures { saved_game, winter_moves }
import ./steps {
  choose, click_map, fat_shown, open_game, open_saved, past_double_click, past_double_key,
  point_on_map, put_save, save_of, standing, tap_map,
}

with test_tabs

// Gaps that are too short for a second press to count. The second is for when either is of a key.
const within_double_click = 500ms
const within_double_key = 300ms

// Whatever can make a move. `map` is pressed at valley 71's Elk Park.
type Control = go | repeat | map | outcome | start | g_key | enter_on_map

fn press_on(tab: BrowserTab, control: Control, is_finger: Bool = false) {
  match control {
    :go => press_button(tab, "#march", is_finger)
    :repeat => press_button(tab, "#repeat", is_finger)
    :outcome => press_button(tab, ".outcome button", is_finger)
    :start => press_button(tab, "dialog .primary", is_finger)
    :map if is_finger => tap_map(tab, center(elk_park))
    :map => click_map(tab, center(elk_park))
    :g_key => tab.press("g")
    :enter_on_map => tab.press_in(css("canvas"), "enter")
  }
}

fn press_button(tab: BrowserTab, selector: Str, is_finger: Bool) {
  if is_finger { tab.tap(css(selector)) } else { tab.click(css(selector)) }
}

fn twice(gap: Duration, press: fn()) {
  press()
  wait(gap)
  press()
}

// The key repeats once, late enough that a press of its own would count.
fn hold(tab: BrowserTab, key: Str) {
  tab.key_down(key)
  wait(500ms)
  tab.key_repeat(key)
  wait(500ms)
  tab.key_up(key)
}

// A double click makes one move.

test "a double click makes one march" {
  tab = open_game()
  tab.double_click("Graze here")
  expect tab.is_visible("Sleep here")
}

test "a slow double click grazes a meadow, and doesn't sleep on it too" {
  tab = open_saved(first_morning)
  choose(tab, "Elk Park")
  twice(470ms, () => tab.click(css("#march")))
  expect standing(tab)[1..4] == ["1 of 16", "6", "612"] and tab.is_visible("Sleep here")
}

test "a double click plays one day" {
  tab = open_saved(second_morning)
  tab.double_click(css("#repeat"))
  expect standing(tab)[1] == "3 of 16"
}

test "a slow double click repeats one day, and two separate clicks repeat two" {
  (gap, day, fat): (Duration, Text, Text) =
    each((470ms, "3 of 16", "612"), (past_double_click, "4 of 16", "634"))
  tab = open_saved(second_morning)
  twice(gap, () => tab.click(css("#repeat")))
  expect standing(tab)[1] == day and standing(tab)[3] == fat
}

test "a double click on a winter's last march stops at the spring, or at the loss" {
  set_time_limit(120s)
  (saved, heading) = each(
    (saved_game(winter_moves - 1), "Spring has come"),
    (valley_4.stayed_home(winter_moves - 1), "The herd is lost"),
  )
  tab = open_saved(saved)
  tab.click(css("#march"))
  tab.click(css(".outcome button"))
  expect tab.is_visible(heading)
  wait(past_double_click)
  tab.click(css(".outcome button"))
  tab.reload()
  expect tab.is_visible("Graze here")
}

// Each control comes first once and second once, since a move may put another under the pointer.
test "after any move, a click within 0.5 s makes no other, and one after 0.7 s does" {
  set_time_limit(120s)
  lost = valley_4.stayed_home(winter_moves)
  (saved, first, second): (Diary, Control, Control) = each(
    (first_morning, :go, :go),
    (second_morning, :repeat, :repeat),
    (first_morning, :map, :go),
    (saved_game(winter_moves - 1), :go, :outcome),
    (saved_game(winter_moves), :outcome, :go),
    (lost, :outcome, :go),
    (second_morning, :start, :go),
    (second_morning, :repeat, :map),
  )
  tab = open_saved(saved)
  for (gap, is_finger) in [
    (100ms, true),
    (within_double_click, false),
    (within_double_click, true),
    (past_double_click, false),
    (past_double_click, true),
  ] {
    put_save(tab, json.encode(saved))
    wait(1s)
    if first == :start { tab.click("New valley") }
    if first == :map { choose(tab, "Elk Park") }
    press_on(tab, first, is_finger: is_finger)
    after_one = save_of(tab)
    expect after_one != json.encode(saved)
    if second == :map { choose(tab, "Elk Park") }
    wait(gap)
    press_on(tab, second, is_finger: is_finger)
    expect (gap, save_of(tab) == after_one) == (gap, gap <= within_double_click)
  }
}

test "between a click and a key, in either order, 0.3 s makes one move and 0.45 s makes two" {
  set_time_limit(120s)
  (first, second): (Control, Control) = each((:go, :g_key), (:g_key, :go))
  (gap, day, fat, order): (Duration, Text, Text, Text) = each(
    (within_double_key, "1 of 16", "612", "Sleep here"),
    (past_double_key, "2 of 16", "498", "Graze here"),
  )
  tab = open_saved(first_morning)
  choose(tab, "Elk Park")
  wait(1s)
  press_on(tab, first)
  wait(gap)
  press_on(tab, second)
  expect standing(tab)[1..4] == [day, "6", fat] and tab.is_visible(order)
}

test "two presses of a key make two moves, even when they're as quick as a slow double click" {
  tab = open_saved(first_morning)
  twice(past_double_key, () => tab.press("g"))
  wait(past_double_key)
  twice(past_double_key, () => tab.press("r"))
  expect standing(tab)[1] == "4 of 16"
}

// A cost is shown before it can be paid.

test "a double tap shows a march's cost, and doesn't pay it" {
  tab = open_game()
  for _ in 0..2 { tap_map(tab, center(valley_4.elk_park)) }
  expect tab.is_visible("Go and graze")
}

test "a slow double tap on the map only chooses" {
  tab = open_saved(first_morning)
  tab.resize(390, 844)
  twice(470ms, () => tap_map(tab, center(elk_park)))
  expect tab.texts(css(".bill h3 span, #march")) == ["Elk Park", "Go and graze"]
}

test "no way of going pays a cost that a tap has only just brought up" {
  set_time_limit(120s)
  (control, is_finger): (Control, Bool) =
    each((:map, true), (:map, false), (:enter_on_map, false), (:g_key, false), (:go, true))
  (too_soon, soon_enough) = if control is :enter_on_map | :g_key {
    (within_double_key, past_double_key)
  } else {
    (within_double_click, past_double_click)
  }

  tab = open_saved(first_morning)
  tap_map(tab, center(elk_park))
  wait(too_soon)
  press_on(tab, control, is_finger: is_finger)
  expect tab.is_visible("Go and graze")
  wait(soon_enough - too_soon)
  press_on(tab, control, is_finger: is_finger)
  expect standing(tab)[3] == "612"
}

test "a mouse can double-click, since pointing has already shown the cost" {
  tab = open_game()
  point_on_map(tab, center(valley_4.elk_park))
  tab.double_click(css("canvas"))
  expect standing(tab)[3] == "{550 + 75}"
}

test "a finger can repeat the day, even just after it has chosen a place" {
  tab = open_saved(second_morning)
  tap_map(tab, center(larkspur_flat))
  tab.tap(css("#repeat"))
  expect fat_shown(tab) == "108 118 94 118 104 70"
}

// A held key makes one move.

test "a held key plays one day" {
  set_time_limit(120s)
  key = each("r", "enter", "space")
  tab = open_saved(second_morning)
  tab.focus(css("#repeat"))
  hold(tab, key)
  expect standing(tab)[1] == "3 of 16"
}

test "a held key on the map makes one march" {
  tab = open_saved(first_morning)
  tab.focus(css("canvas"))
  hold(tab, each("g", "enter", "space"))
  expect standing(tab)[1] == "1 of 16" and tab.is_visible("Sleep here")
}

test "a held key that makes no move goes on working" {
  tab = open_saved(first_morning)
  hold(tab, "l")
  expect steps.leaders(tab) == ["Flint"]
}
