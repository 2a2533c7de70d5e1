import test_tabs
import ../places/valley_71
import ../steps { march, open_game, save_of, standing }

with test_tabs

test "a form that's left blank or canceled keeps the game" {
  tab = open_game()
  march(tab)
  tab.click("New valley")
  tab.type("Valley number", "")
  expect tab.is_disabled("Start")
  tab.press("enter")
  tab.click("Cancel")
  expect tab.is_visible("Sleep here") and standing(tab)[3] == "562"
}

test "a new valley replaces the saved game" {
  tab = open_game()
  march(tab)
  tab.click("New valley")
  tab.type("Valley number", "12")
  if each(true, false) { tab.click("Start") } else { tab.press("enter") }
  expect tab.is_visible("Graze here") and standing(tab)[3] == "550"
  expect save_of(tab) == `{"seed":12,"moves":[]}`
}

test "a valley's number is from 1 to 99999" {
  set_time_limit(120s)
  (number, is_allowed) = each((0, false), (1, true), (99_999, true), (100_000, false))
  tab = steps.open_saved(valley_71.first_morning)
  steps.march_to(tab, "Elk Park")
  before = save_of(tab)
  tab.click("New valley")
  tab.type("Valley number", "{number}")
  expect tab.is_enabled("Start") == is_allowed
  tab.press("enter")
  if is_allowed {
    expect save_of(tab) == "\{\"seed\":{number},\"moves\":[]}" and standing(tab)[3] == "550"
  } else {
    expect save_of(tab) == before and tab.is_visible("Start") and standing(tab)[3] == "612"
  }
}
