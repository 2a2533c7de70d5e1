import test_tabs { BrowserTab, css, wait }
import ../places/valley_71
import ../rules/diary { Diary, Move }
import ../rules/fixtures { saved_game, year_moves }
import ../steps { ledger_rows, march_to, open_game, open_saved }

with test_tabs

test "a ledger lists each gain and loss, with the balance after it" {
  tab = open_game()
  march_to(tab, "Elk Park")
  march_to(tab, "Old Kettle")
  tab.click("Boulder's ledger")
  expect ledger_rows(tab) == [
    "Winter 1, day 1 | Night's cold | −7 | 113",
    "Winter 1, day 1 | Walking | −3 | 120",
    "Winter 1, day 1 | Grazing | +24 | 123",
    "Winter 1, day 1 | Sweeping snow | −3 | 99",
    "Winter 1, day 1 | Walking | −3 | 102",
    "Winter 1, day 1 | Breaking trail | −15 | 105",
    "Autumn 1 | Summer grazing | +120 | 120",
  ]
  expect tab.texts(css(".totals li")) == [
    "Summer grazing +120", "Breaking trail −15", "Walking −6", "Sweeping snow −3", "Grazing +24",
    "Night's cold −7", "Fat now 113",
  ]
}

test "the ledger turns to another animal, and opens afresh each time" {
  tab = open_game()
  tab.click("Sage's ledger")
  tab.type("Animal", "Clover")
  expect ledger_rows(tab) == ["Autumn 1 | Summer grazing | +60 | 60"]
  tab.click("Close")
  tab.click("Flint's ledger")
  expect ledger_rows(tab) == ["Autumn 1 | Summer grazing | +80 | 80"]
}

test "the last summer's grazing is dated after the fifth winter, since there's no sixth" {
  tab = open_saved(saved_game(5 * year_moves))
  tab.click("Ledgers")
  expect ledger_rows(tab)[0].starts_with("After winter 5 | Summer grazing")
  expect ledger_rows(tab)[1].starts_with("Spring 5 | Given to calves")
}

// Whether no part of the open ledger is cut short, or has to be scrolled to sideways.
fn is_whole(tab: BrowserTab) -> Bool {
  not tab.overflows_horizontally(css("html, dialog, dialog :is(.data-table, th, td)"))
}

test "on a phone, each row can be read whole" {
  set_time_limit(120s)
  (width, height) = each((390, 844), (360, 640))

  // This is G twice, and R eleven times.
  tab = open_saved(
    Diary { seed: 71, moves: List.filled(24, Move.march(0, valley_71.old_kettle)) },
    is_touch_screen: true,
  )
  tab.resize(width, height)
  tab.tap("Boulder's ledger")
  wait(1s)
  expect ledger_rows(tab)[0] == "Winter 1, day 12 | Night's cold | −7 | 28"
  expect ledger_rows(tab)[2] == "Winter 1, day 10 | Night's cold | −10 | 42"
  expect is_whole(tab)
}

test "at any width from 360 up, no row of a five-winter ledger is cut, from its top to its end" {
  set_time_limit(120s)
  tab = open_saved(saved_game(5 * year_moves), is_touch_screen: each(true, false))
  tab.click("Ledgers")
  var reasons = Set<Text>()
  for width in [360, 390, 430, 520, 577, 660, 1366] {
    tab.resize(width, 844)
    for distance in [-99_999.0, 2000.0, 99_999.0] {
      tab.scroll_by(css("dialog .data-table"), 0.0, distance)
      wait(1s)
      expect (width, is_whole(tab)) == (width, true)
      for row in ledger_rows(tab) { reasons.add(row.split_text(" | ").list()[1]) }
    }

    expect ledger_rows(tab).last() == "Autumn 1 | Summer grazing | +100 | 100"
  }

  expect Reason.all.all(reason => reasons.has(reason.label))
}

test "the page's other tables are whole on a phone too" {
  tab = open_saved(saved_game(5 * year_moves), is_touch_screen: true)
  tab.resize(360, 640)
  tab.click("How to play")
  expect not tab.overflows_horizontally(css(".data-table, td"))
}
