import test_tabs { css, wait }
import ../paint/geometry { center }
import ../places/valley_8 { old_kettle, swan_flat }
import ../rules/diary { Diary }
import ../rules/quote
import ../steps { bill, click_map, open_saved }

with test_tabs

test "a place is called not worth sweeping only if the bill leaves its grass buried" {
  set_time_limit(120s)
  (team, said, lines, order): (List<Int>, Text, Text, Text) = each(
    (
      [1],
      "16 grass, 3 ft of snow",
      "−34 Sweeping snow −15 Grazing +16 The herd's fat −33 Sage would die.",
      "Go and graze",
    ),
    ([0, 1, 2, 3, 4], "16 grass, not worth sweeping", "−36 The herd's fat −36", "Go, unfed"),
  )
  var saved = Diary { seed: 8 }
  for _ in 0..5 {
    for goal in [swan_flat, old_kettle] { saved.moves.push(diary.move_for(team, goal)) }
  }

  tab = open_saved(saved)
  click_map(tab, center(swan_flat))
  expect bill(tab).starts_with("Walking") and bill(tab).ends_with("steps {lines}")
  expect tab.texts(css(".bill h3 small, #march")) == [said, order]
  played = saved.replay()
  expect words.caption(played, team, swan_flat, quote.offer(played, team, swan_flat))[1] == said
}
