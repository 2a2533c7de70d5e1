// Choosing a team, and what the page then says.
import test_tabs { BrowserTab, css, wait }
import ../paint/geometry { center }
import ../places/valley_4
import ../places/valley_71
import ../rules/diary { Diary, Move }
import ../rules/fixtures { winter_moves }
import ../steps {
  bill, choose, click_map, fat_shown, join_or_leave, lead_with, leaders, march, march_to,
  open_saved, past_double_click, put_save,
}

with test_tabs

fn open_valley_71() -> BrowserTab { open_saved(valley_71.first_morning) }

test "a team's shares are shown first, and it stays through a reload and the next march" {
  tab = open_valley_71()
  lead_with(tab, "Sage")
  join_or_leave(tab, "Willow")
  choose(tab, "Elk Park")
  expect bill(tab)
    == "The team breaks trail −35 Walking 2 steps −12 Sweeping snow −18 Grazing +126 The herd's fat +61"
  expect tab.texts(css(".animal small")) == [
    "bull · leads for 34", "cow · share 18", "yearling · leads for 44", "cow · share 17",
    "elder · leads for 39", "calf · can't lead yet",
  ]
  march(tab)
  tab.reload()
  expect leaders(tab) == ["Sage", "Willow"] and fat_shown(tab) == "139 99 95 100 105 73"
  march_to(tab, "Old Kettle")
  expect leaders(tab) == ["Sage", "Willow"] and fat_shown(tab) == "129 89 85 90 95 63"
}

test "the shortlist is priced for the team" {
  tab = open_valley_71()
  choose(tab, "Elk Park")
  expect tab.texts(css(`.choice[aria-pressed="true"] b`)) == ["+62"]
  join_or_leave(tab, "Sage")
  expect tab.texts(css(`.choice[aria-pressed="true"] b`)) == ["+60"]
}

test "the last member can't leave, and a calf can't join" {
  tab = open_valley_71()
  expect tab.is_disabled("Boulder is in the team") and tab.is_disabled("Clover is in the team")
  join_or_leave(tab, "Grizzle")
  expect leaders(tab) == ["Boulder", "Grizzle"]
  join_or_leave(tab, "Boulder")
  expect leaders(tab) == ["Grizzle"] and tab.is_disabled("Grizzle is in the team")
  expect tab.is_checked("Grizzle is in the team") and not tab.is_checked("Boulder is in the team")
}

test "clicking a card makes it lead alone, whether or not it's a member" {
  name = each("Boulder", "Sage")
  tab = open_valley_71()
  join_or_leave(tab, "Willow")
  lead_with(tab, name)
  expect leaders(tab) == [name] and not tab.is_checked("Willow is in the team")
}

test "a finger and the keyboard can change the team too" {
  tab = open_valley_71()
  tab.tap("Sage is in the team")
  tab.press_in("Willow is in the team", "space")
  expect leaders(tab) == ["Boulder", "Sage", "Willow"]
  tab.press_in("Sage is in the team", "space")
  expect leaders(tab) == ["Boulder", "Willow"]

  // The keys go on working, though this disables the checkbox that has the focus.
  tab.press("l")
  expect leaders(tab) == ["Sage"]
  tab.press("g")
  expect tab.is_visible("Sleep here")
}

test "a team that's too thin is told so" {
  // After eleven days at the vent, the two have too little between them.
  tab = open_saved(valley_4.stayed_home(22))
  lead_with(tab, "Sage")
  join_or_leave(tab, "Willow")
  click_map(tab, center(123))
  expect bill(tab)
    == "The team is too thin to break a trail there. Choose other leaders, or a nearer place."
  expect tab.is_disabled(css("#march"))
  expect tab.texts(css(".leader small")) == ["cow · in the team", "cow · in the team"]
}

test "a team stays over summer, and through a reload in the autumn" {
  tab = open_saved(fixtures.saved_game(winter_moves - 1))
  lead_with(tab, "Sage")
  join_or_leave(tab, "Flint")
  march(tab)
  tab.click("On to winter 2")
  expect leaders(tab) == ["Sage", "Flint"]
  tab.reload()
  expect leaders(tab) == ["Sage", "Flint"]
}

test "one press picks a group, by mouse, finger or key" {
  set_time_limit(120s)
  tab = open_valley_71()
  for way in 0..3 {
    for (label, key, names) in [
      ("Cows", "c", "Sage Willow"),
      ("Yearlings", "y", "Flint"),
      ("Everyone", "e", "Boulder Sage Flint Willow Grizzle"),
      ("Bulls", "b", "Boulder"),
    ] {
      match way {
        0 => tab.click(label)
        1 => tab.tap(label)
        else => tab.press(key)
      }

      expect leaders(tab).join(" ") == names
      expect tab.texts(css(`.groups [aria-pressed="true"]`)) == [label]
    }
  }
}

test "a game that was saved before teams opens as it stood, and goes on with one" {
  tab = open_valley_71()
  put_save(tab, `{"seed":71,"moves":[{"march":[0,84]}]}`)
  tab.reload()
  expect tab.is_visible("Sleep here") and tab.is_checked("Boulder leads")
  expect leaders(tab) == ["Boulder"] and fat_shown(tab) == "105 117 95 117 105 73"
  tab.click("Cows")
  march_to(tab, "Old Kettle")
  tab.reload()
  expect steps.standing(tab)[1] == "2 of 16" and tab.is_visible("Where will the herd graze?")
  expect leaders(tab) == ["Sage", "Willow"] and fat_shown(tab) == "95 107 85 107 95 63"
}

test "the dead drop out of the team, and a group that has died out can't be picked" {
  // Flint is dead, and Grizzle won't live through the twelfth night at the vent.
  tab = open_saved(valley_4.stayed_home(23))
  lead_with(tab, "Sage")
  join_or_leave(tab, "Grizzle")
  march(tab)
  tab.press("y")
  expect leaders(tab) == ["Sage"] and tab.is_checked("Sage leads") and tab.is_disabled("Yearlings")
}

test "the fattest takes over from the dead, and stays though the lead makes it the thinnest" {
  tab = open_saved(Diary { seed: 4, moves: List.filled(24, Move.march(4, valley_4.old_kettle)) })
  expect leaders(tab) == ["Boulder"]
  click_map(tab, center(84))
  wait(past_double_click)
  march(tab)
  expect fat_shown(tab) == "1 7 7" and leaders(tab) == ["Boulder"]
}

test "a calf that's the last of the herd leads alone" {
  set_time_limit(120s)
  tab = open_valley_71()
  tab.press("e")
  for name in ["Swan Flat", "Elk Park", "Dragon's Breath", "Gentian Hollow"] {
    click_map(tab, center(valley_71.place(name)))
    wait(past_double_click)
    march(tab)
  }

  expect steps.standing(tab)[1..4] == ["3 of 16", "1", "5"]
  expect tab.texts(css(".leaders")) == ["Clover leads alone."]
  expect tab.texts(css(".choice > :is(strong, b), .choice small .loss")).join(" ")
    == "Stay here +15 Elk Park +14 Swan Flat 1 would die −5 Coyote Bench can't"
  before = tab.screen()
  tab.press("l")
  expect tab.screen() == before
  tab.click("Graze here")
  expect fat_shown(tab) == "20"
}
