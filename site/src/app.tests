import json
import test_tabs { css, wait }
import ./places/valley_4
import ./places/valley_71
import ./rules/diary { Diary, Move }
import ./rules/fixtures { saved_game, winter_moves }
import ./steps { bill, choose, march, march_to, open_game, open_saved, put_save, save_of, standing }

with test_tabs

test "a first day goes as README.md tells it" {
  tab = open_saved(valley_71.first_morning)
  choose(tab, "Elk Park")
  expect bill(tab)
    == "Boulder breaks trail −34 Walking 2 steps −12 Sweeping snow −18 Grazing +126 The herd's fat +62"
  tab.click("Go and graze")
  expect standing(tab)[3] == "612"
  wait(1s)
  choose(tab, "Old Kettle")
  expect bill(tab) == "Walking 2 steps −12 Night's cold −48 The herd's fat −60"
  tab.click("Go and sleep")
  expect standing(tab)[3] == "552"
  wait(1s)
  expect tab.texts(css("#repeat :is(strong, b)")) == ["Same as yesterday", "+60"]
  tab.press("r")
  expect standing(tab)[1..4] == ["3 of 16", "6", "612"]
}

// The way to Elk Park wades the creek for 2 each, and climbs out through two feet of snow for 1.
test "a march's cost is shown first, and its trail is free to use again" {
  tab = open_game()
  choose(tab, "Elk Park")
  expect bill(tab)
    == "Boulder breaks trail −15 Walking 2 steps −18 Sweeping snow −18 Grazing +126 The herd's fat +75"
  march(tab)
  expect bill(tab) == "Night's cold −90 The herd's fat −90"
  choose(tab, "Old Kettle")
  expect bill(tab) == "Walking 2 steps −18 Night's cold −42 The herd's fat −60"
}

test "the masthead and the calendar keep up with the game" {
  tab = open_game()
  expect standing(tab) == ["1 of 5", "1 of 16", "6", "550", "3 calves"]
  expect tab.texts(css(".calendar li"))[..5] == ["wind", "calm", "wind", "wind", "storm"]
  march_to(tab, "Elk Park")
  march_to(tab, "Old Kettle")
  expect standing(tab) == ["1 of 5", "2 of 16", "6", "{550 + 75 - 60}", "3 calves"]
  expect tab.attribute(css(".today"), "data-tip")
    == "Night 2: Calm. Each animal loses 7 at a vent, 10 in pines or 11 in the open."
}

test "the shortlist ranks meadows by what the herd would gain" {
  tab = open_game()

  // Each gives 126 of grass less 18 of sweeping. The routes cost 33, 38 and 45.
  expect tab.texts(css(".choice > :is(strong, b)")).join(" ")
    == "Elk Park +75 Larkspur Flat +70 Sweetgrass +63 Stay here +12"
  march_to(tab, "Elk Park")
  march_to(tab, "Stay here")
  expect tab.texts(css(".choice:first-child > :is(strong, small, b)"))
    == ["Stay here", "274 grass, no snow", "+126"]
}

test "a reload keeps the game and its leader, even in the middle of a walk" {
  tab = open_game()
  steps.lead_with(tab, "Sage")
  march_to(tab, "Elk Park")
  tab.reload()
  expect standing(tab)[3] == "{550 + 76}"
  expect tab.is_visible("Sleep here") and tab.is_checked("Sage leads")
}

test "a saved team comes back, and leads the next march" {
  tab = open_saved(Diary { seed: 4, moves: [:team_march([1, 3], 43)] })
  expect steps.leaders(tab) == ["Sage", "Willow"]
  march_to(tab, "Old Kettle")
  expect save_of(tab) == `{"seed":4,"moves":[{"team_march":[[1,3],43]},{"team_march":[[1,3],69]}]}`
}

test "a march in another tab is followed, and clears a choice that's out of date" {
  set_time_limit(120s)
  (first, second) = (open_game(), open_game())
  choose(first, "Sweetgrass")
  march_to(second, "Elk Park")
  expect first.is_visible("Sleep here")
  march_to(first, "Old Kettle")
  expect standing(second)[1..4] == ["2 of 16", "6", "565"]
}

test "a march in a tab that has been asleep doesn't erase the days played in another" {
  tab = open_game()
  later = json.encode(saved_game(20))
  put_save(tab, later, is_heard: false)
  march(tab)
  expect save_of(tab) == later and standing(tab)[1] == "11 of 16"
}

test "whatever is pressed in a tab that's behind, it catches up and saves nothing" {
  set_time_limit(120s)
  lost = valley_4.stayed_home(winter_moves)
  (shown, button) = each(
    (saved_game(0), "Graze here"),
    (saved_game(winter_moves), "On to winter 2"),
    (lost, "Try this winter again"),
    (saved_game(0), "Start"),
  )
  tab = open_saved(shown)
  if button == "Start" { tab.click("New valley") }
  elsewhere = json.encode(saved_game(41))
  put_save(tab, elsewhere, is_heard: false)
  tab.double_click(button)
  expect save_of(tab) == elsewhere
  expect standing(tab)[..2] == ["2 of 5", "5 of 16"]
  expect tab.texts(css(".news")) == ["The game had moved on in another tab. This is how it stands."]

  // From there, it plays on as usual.
  wait(1s)
  march(tab)
  expect tab.is_visible("Sleep here") and not tab.has_text(css(".news"), "another tab")
}

test "the game goes on while it can't be saved, and is saved whole once it can" {
  tab = open_game()
  march(tab)
  tab.set_storage_full(true)
  for _ in 0..3 { march(tab) }
  expect standing(tab)[1] == "3 of 16"
  expect tab.is_visible("Your changes couldn't be saved on this device.")
  tab.set_storage_full(false)
  march(tab)
  tab.reload()
  expect standing(tab)[1] == "3 of 16" and tab.is_visible("Sleep here")
}

test "a save that can't be read gives a new game" {
  tab = open_game()
  march(tab)
  put_save(tab, `{"seed":4,"moves":[{"march":[0,999]}]}`)
  tab.reload()
  expect standing(tab)[3] == "550" and tab.is_visible("Graze here")
}

test "a save that's cut short isn't thrown away by the next march" {
  var damaged = saved_game(40)
  damaged.moves[2] = :summer
  tab = open_saved(damaged)
  march(tab)
  expect tab.stored(:local, "winter-herd.uncut") == json.encode(damaged)
}

fn with_refused_move(index: Int) -> Text {
  var damaged = saved_game(40)
  damaged.moves[index] = :march(-1, 69)
  json.encode(damaged)
}

test "however a save is damaged, the player is told, can play on, and loses none of its text" {
  set_time_limit(120s)
  unread: Text = "The saved game couldn't be read, so this is a new one."
  (damaged, notice) = each(
    (with_refused_move(0), "The saved game could only be followed for 0 of its 40 moves."),
    (with_refused_move(39), "The saved game could only be followed for 39 of its 40 moves."),
    (json.encode(saved_game(40)).replace("summer", "autumn"), unread),
    (json.encode(saved_game(40)).replace("]}]}", ""), unread),
  )
  tab = open_game()
  put_save(tab, damaged)

  // A tab that's open keeps its game if it can't read the new one, so it has nothing to tell yet.
  expect (tab.texts(css(".news")) == [notice]) == (notice != unread)
  tab.reload()
  expect tab.texts(css(".news")) == [notice] and save_of(tab) == damaged
  march(tab)
  expect not tab.has_text(css(".news"), "saved game")
  after_march = tab.screen()
  tab.reload()
  expect tab.screen() == after_march
  expect tab.stored_keys(:local).any(key => tab.stored(:local, key) == damaged)
}

test "the page fits a phone" {
  tab = open_game()
  tab.resize(360, 740)
  choose(tab, "Larkspur Flat")
  expect not tab.overflows_horizontally(css("html"))
}

test "clicking about at random breaks nothing" {
  set_time_limit(120s)
  open_game().run_random_steps(40)
}
