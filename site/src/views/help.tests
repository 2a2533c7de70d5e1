import test_tabs { css }
import ../steps { open_game }

with test_tabs

test "the help lists what each leader pays" {
  tab = open_game()
  tab.click("How to play")
  expect tab.texts(css("dialog tbody td")).chunks(5).map(cells => cells.join(" "))
    == ["yearling 4 16 28 52", "cow 7 14 21 35", "bull 11 15 19 27", "elder 9 16 23 37"]
}
