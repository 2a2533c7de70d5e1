import test_tabs
import ../steps { march, open_game, save_of, standing }

with test_tabs

test "a form that's left blank or canceled keeps the game" {
  tab = open_game()
  march(tab)
  tab.click("New valley")
  tab.type("Valley number", "")
  expect tab.is_disabled("Start")
  tab.press("enter")
  tab.click("Cancel")
  expect tab.is_visible("Sleep here") and standing(tab)[3] == "562"
}

test "a new valley replaces the saved game" {
  tab = open_game()
  march(tab)
  tab.click("New valley")
  tab.type("Valley number", "12")
  if each(true, false) { tab.click("Start") } else { tab.press("enter") }
  expect tab.is_visible("Graze here") and standing(tab)[3] == "550"
  expect save_of(tab) == `{"seed":12,"moves":[]}`
}
