import test_tabs { BrowserTab, css }
import ../paint/geometry { center }
import ../rules/diary { Diary, Move }
import ../rules/fixtures { saved_game }
import ../steps { bill, choose, click_map, lead_with, march, open_game, open_saved }

with test_tabs

test "each animal shows what it would pay to lead, and the chosen one pays it" {
  tab = open_game()
  choose(tab, "Elk Park")
  expect tab.texts(css(".animal small")) == [
    "bull · leads for 15", "cow · leads for 14", "yearling · leads for 16", "cow · leads for 14",
    "elder · leads for 16", "calf · can't lead yet",
  ]

  // Each eats its fill, less 3 for walking and 3 for sweeping.
  lead_with(tab, "Sage")
  expect bill(tab).starts_with("Sage breaks trail −14 ")
  expect tab.texts(css(".animal .fat"))
    == ["120 +18", "100 +2", "80 +14", "100 +16", "90 +14", "60 +12"]
  march(tab)
  expect tab.texts(css(".animal .fat"))
    == ["138 −15", "102 −15", "94 −15", "116 −15", "104 −15", "72 −15"]
}

test "a calf can't be given the lead" {
  tab = open_game()
  expect tab.is_disabled("Clover leads") and not tab.is_disabled("Flint leads")
  expect tab.is_checked("Boulder leads")
}

test "a leader that's too thin is refused, and another can take over" {
  set_time_limit(120s)
  tab = open_game()
  for _ in 0..16 { march(tab) }
  lead_with(tab, "Flint")
  click_map(tab, center(68))
  expect bill(tab)
    == "Flint needs more than 29 fat to break a trail there. Choose another leader, or a nearer place."
  expect tab.is_disabled(css("#march"))
  lead_with(tab, "Boulder")
  expect bill(tab) == "Boulder breaks trail −19 Walking 1 step −6 The herd's fat −25"
}

test "no price is shown for a lead that would be refused" {
  // After eight days at the vent, Flint hasn't the fat to break this step.
  tab = open_saved(Diary { seed: 4, moves: List.filled(16, Move.march(0, 69)) })
  click_map(tab, center(68))
  expect tab.texts(css(".animal small"))[..3]
    == ["bull · leads for 19", "cow · leads for 21", "yearling · can't lead"]
}

test "no price is shown in spring" {
  tab = open_saved(saved_game(32))
  click_map(tab, center(68))
  expect tab.texts(css(".animal small"))[..3] == ["bull", "cow", "yearling"]
}

// The width of each part of the leader's bar, as a percentage of the whole.
fn bar_of_leader(tab: BrowserTab) -> List<F64> {
  whole = tab.bounding_box(css(".leader .bar")).width
  [1, 2].map(
    part => (
      100.0 * tab.bounding_box(css(".leader .bar > :nth-child({part})")).width / whole
    ).round()
  )
}

test "a bar shows the fat that's kept, and then what would be gained or lost" {
  // Of the 160 that he can carry, Boulder goes from 120 to 123, and then to 108.
  tab = open_game()
  choose(tab, "Elk Park")
  expect bar_of_leader(tab) == [75.0, 1.0] and tab.count(css(".leader .gained")) == 1
  march(tab)
  expect bar_of_leader(tab) == [67.0, 9.0] and tab.count(css(".leader .lost")) == 1
}
