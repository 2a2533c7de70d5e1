import test_tabs { css, role, wait }
import ./places/valley_71
import ./steps { bill, billed, open_game, standing }

with test_tabs

test "a march can be chosen, led and made by the keys" {
  tab = open_game()
  for key in ["up", "up", "left", "right", "l"] { tab.press(key) }
  expect bill(tab).starts_with("Sage breaks trail −14 Walking 2 steps")
  tab.press("g")
  expect standing(tab)[3] == "626"
}

test "the arrow keys stop at the map's edge" {
  tab = steps.open_saved(valley_71.first_morning)
  for _ in 0..8 { tab.press("left") }
  for _ in 0..7 { tab.press("right") }
  expect billed(tab) == "Open snow −21"
  tab.reload()
  for _ in 0..7 { tab.press("up") }
  expect billed(tab) == "Pines −77"
  tab.press("left")
  expect billed(tab) == "Coyote Bench +27"
}

test "the lead goes round, past the calf, and Escape looks back at the herd" {
  tab = open_game()
  for key in ["l", "l", "l", "l", "l", "down", "escape"] { tab.press(key) }
  expect tab.is_checked("Boulder leads") and tab.is_visible("Graze here")
}

test "the keys do nothing behind the help" {
  tab = open_game()
  tab.click("How to play")
  tab.press("g")
  tab.press("escape")
  expect tab.is_visible("Graze here") and tab.count(css("dialog")) == 0
}

test "the arrow keys still move among the leaders when one has the focus" {
  tab = open_game()
  tab.press_in("Boulder leads", "down")
  expect tab.is_checked("Sage leads") and tab.is_visible("Graze here")
}

// The calendar is left out, as sixteen more stops would slow Tab down. The help has its prices.
test "every tooltip outside the calendar can be reached by the keyboard" {
  tab = open_game()
  expect tab.texts(css(`[data-tip]:not(.night, button, [tabindex="0"])`)).is_empty()
  tab.press("tab")
  wait(1s)
  expect tab.texts(role(:tooltip))
    == ["In spring, every 160 fat becomes a calf. 0 is carried over from last spring."]
}
