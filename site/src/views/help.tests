import test_tabs { BrowserTab, css }
import ../steps { open_game, rows_of }

with test_tabs

test "the help lists what each leader pays" {
  tab = open_game()
  tab.click("How to play")
  expect rows_of(tab, "dialog .leaders", 5) == [
    "yearling | 4 | 16 | 28 | 52",
    "cow | 7 | 14 | 21 | 35",
    "bull | 11 | 15 | 19 | 27",
    "elder | 9 | 16 | 23 | 37",
  ]
}

test "the help lists what each night costs" {
  tab = open_game()
  tab.press_in("How to play", "enter")
  expect rows_of(tab, "dialog .nights", 4) == [
    "Calm | 7 | 10 | 11",
    "Wind | 7 | 11 | 15",
    "Deep frost | 8 | 15 | 19",
    "Storm | 10 | 17 | 27",
  ]
}

test "the help's tables fit a phone" {
  tab = open_game()
  tab.resize(360, 740)
  tab.click("How to play")
  room = tab.bounding_box(css("dialog .nights")).width
  expect tab.bounding_boxes(css("dialog table")).all(box => box.width <= room + 1.0)
}

test "the help explains teams, and lists their keys" {
  tab = open_game()
  tab.click("How to play")
  expect tab.has_text(css("dialog"), "the highest price that any member would pay")
  expect tab.has_text(css("dialog .shortcuts"), "All the cows lead")
}

test "the help tells of repeating yesterday, and lists its key" {
  tab = open_game()
  tab.click("How to play")
  expect tab.has_text(css("dialog"), "plays a whole day at one press, and so does R")
  expect tab.has_text(css("dialog .shortcuts"), "Same as yesterday")
}
