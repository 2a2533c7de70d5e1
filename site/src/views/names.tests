// Pointing at, clicking and tapping the names on the map.
import test_tabs { BrowserTab, css, wait }
import ../paint/geometry { Point, center }
import ../rules/diary { Diary }
import ../rules/grid { Place }
import ../steps { click_map, map_color, open_saved, point_on_map, standing, tap_map }

with test_tabs

// These are places in valley 71.
const coyote_bench: Place = 5
const larkspur_flat: Place = 46
const elk_park: Place = 84

const e_of_elk_park = center(elk_park).plus(-24.0, -34.0)
const pointed_blue = (0x3f, 0x5f, 0x96)

fn open_at(saved: Diary, width: Int, height: Int) -> BrowserTab {
  tab = open_saved(saved)
  tab.resize(width, height)
  wait(2s)
  tab
}

fn billed(tab: BrowserTab) -> Text { tab.texts(css(".bill :is(h3 span, .total dd)")).join(" ") }

test "on a phone, a tap on a name chooses its place, and another on the same spot goes there" {
  tab = open_at(Diary { seed: 71 }, 390, 844)
  on_name = center(larkspur_flat).plus(0.0, -41.0)
  tap_map(tab, on_name)
  expect billed(tab) == "Larkspur Flat +62"
  wait(1s)
  tap_map(tab, on_name)
  expect standing(tab)[3] == "612" and tab.has_text(css(".bill h3"), "Larkspur Flat")
}

test "a name on the skyline can be tapped" {
  tab = open_at(Diary { seed: 71 }, 390, 844)
  tap_map(tab, center(coyote_bench).plus(0.0, -41.0))
  expect billed(tab) == "Coyote Bench +27"
}

test "a mouse that rests on a name shows the route steadily, and a double click takes it" {
  set_time_limit(120s)
  tab = open_at(Diary { seed: 71 }, 1366, 768)
  tab.set_frame_rate(5)
  wait(1s)
  for tremor in [0.0, 1.0, 0.0, 2.0] {
    point_on_map(tab, e_of_elk_park.plus(tremor, 0.0))
    wait(250ms)
    expect map_color(tab, center(elk_park)) == pointed_blue
  }

  tab.double_click(css("canvas"))
  expect standing(tab)[3] == "612" and tab.has_text(css(".bill h3"), "Elk Park")
}
