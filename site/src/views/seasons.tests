import json
import test_tabs { css, wait }
import ../places/valley_4
import ../rules/diary { Diary, Move }
import ../rules/fixtures { saved_game, winter_moves, year_moves }
import ../rules/player
import ../steps { bill, march, open_saved, past_double_click, rows_of, save_of, standing }

with test_tabs

test "spring turns the fat that's left into calves, who join the next winter" {
  tab = open_saved(saved_game(winter_moves))
  expect tab.texts(css(".animal .fat")).sum(fat => fat.to_int() else 0) == 462
  expect tab.texts(css(".outcome p"))[..3] == [
    "2 calves",
    "Thunder and Aspen",
    "6 bison came through with 462 fat. Each calf takes 160, which leaves 142 toward the next.",
  ]

  // The calf is now a yearling and the yearling a bull, so the herd has 550 + 20 + 40 + 2 × 60.
  tab.click("On to winter 2")
  expect standing(tab) == ["2 of 5", "1 of 16", "8", "730", "5 calves"]
  expect tab.is_disabled("Thunder leads") and not tab.is_disabled("Clover leads")
}

test "the fifth spring ends the game with a chronicle" {
  set_time_limit(120s)
  tab = open_saved(saved_game(5 * year_moves - 1))
  tab.click("Count the herd")
  expect tab.is_visible("13 bison")
  expect tab.is_visible(
    "The herd is thriving, and its trails are known to every elk. A great herd has 19."
  )
  expect rows_of(tab, ".outcome", 5) == [
    "1 | 0 | 462 | 2 | 8",
    "2 | 0 | 656 | 4 | 12",
    "3 | 0 | 272 | 2 | 14",
    "4 | 3 | 277 | 2 | 13",
    "5 | 2 | 405 | 2 | 13",
  ]
}

test "the verdict goes by the head count" {
  (head_count, opening): (Int, Text) = each(
    (6, "A remnant"),
    (7, "The herd has held its ground"),
    (12, "The herd has held its ground"),
    (13, "The herd is thriving"),
    (18, "The herd is thriving"),
    (19, "A great herd"),
  )
  expect verdict(head_count).starts_with(opening)
}

test "deaths are foretold, the dead keep their ledgers, and a lost winter can be tried again" {
  // Fifteen nights at the vent leave only Boulder, with 5 fat.
  tab = open_saved(valley_4.stayed_home(winter_moves - 1))
  expect bill(tab) == "Night's cold −5 The herd's fat −5 Boulder would die."
  expect tab.texts(css(`.choice[aria-pressed="true"] small`)) == ["1 would die"]
  march(tab)
  expect tab.is_visible("The herd is lost")
  tab.click("Ledgers")
  expect tab.texts(css(".totals li")) == ["Summer grazing +120", "Night's cold −120", "Fat now 0"]
  tab.click("Close")
  tab.click("Try this winter again")
  expect standing(tab) == ["1 of 5", "1 of 16", "6", "550", "3 calves"]
}

test "trying again goes back to the start of the winter that was lost, in every tab and for good" {
  set_time_limit(120s)
  autumn = saved_game(2 * year_moves)
  var doomed = copy autumn
  var played = doomed.replay()
  while played.is_winter() {
    stay = Move.march(player.fattest(played), played.place)
    stay.make(edit played)
    doomed.moves.push(stay)
  }

  (tab, other) = (open_saved(doomed), open_saved(doomed))
  expect tab.is_visible("The herd is lost") and other.is_visible("The herd is lost")
  tab.click("Try this winter again")

  // Two bulls, three cows, an elder, two yearlings and four calves have 1030, and 158 is carried
  // over.
  third_autumn: List<Text> = ["3 of 5", "1 of 16", "12", "1030", "7 calves"]
  expect standing(tab) == third_autumn and standing(other) == third_autumn
  expect save_of(tab) == json.encode(autumn)
  tab.reload()
  expect standing(tab) == third_autumn and tab.is_visible("Graze here")

  // The next march follows on from that autumn, and not from the lost winter.
  march(tab)
  expect save_of(tab) == json.encode(Diary { seed: 4, moves: autumn.moves + [valley_4.stay_home] })
}

test "fat that's too little for a calf counts toward the next spring's" {
  tab = open_saved(saved_game(year_moves + winter_moves))
  expect tab.is_visible(
    "8 bison came through with 656 fat, and 142 was carried over from last spring. Each calf takes 160, which leaves 158 toward the next."
  )
}
