import test_tabs { css }
import ./steps { bill, choose, march, open_game }

with test_tabs

// The way to Elk Park wades the creek for 2 each, and climbs out through two feet of snow for 1.
test "a march's cost is shown first, and its trail is free to use again" {
  tab = open_game()
  choose(tab, "Elk Park")
  expect bill(tab)
    == "Boulder breaks trail −15 Walking 2 steps −18 Sweeping snow −18 Grazing +126 The herd's fat +75"
  march(tab)
  expect bill(tab) == "Night's cold −90 The herd's fat −90"
  choose(tab, "Old Kettle")
  expect bill(tab) == "Walking 2 steps −18 Night's cold −42 The herd's fat −60"
}

test "a double click makes one march" {
  tab = open_game()
  tab.double_click("Graze here")
  expect tab.is_visible("Sleep here")
}
