// Pointing at, clicking and tapping the names on the map.
import json
import test_tabs { BrowserTab, css, wait }
import ../paint/geometry { Point, center }
import ../paint/labels { Label }
import ../paint/scene
import ../rules/diary { Diary }
import ../rules/fixtures { saved_game }
import ../rules/grid { Place }
import ../steps { click_map, map_color, open_saved, point_on_map, standing, tap_map }

with test_tabs

// These are places in valley 71.
const coyote_bench: Place = 5
const larkspur_flat: Place = 46
const elk_park: Place = 84

const e_of_elk_park = center(elk_park).plus(-24.0, -34.0)
const pointed_blue = (0x3f, 0x5f, 0x96)

fn open_at(saved: Diary, width: Int, height: Int) -> BrowserTab {
  tab = open_saved(saved)
  tab.resize(width, height)
  wait(2s)
  tab
}

fn billed(tab: BrowserTab) -> Text { tab.texts(css(".bill :is(h3 span, .total dd)")).join(" ") }

test "on a phone, a tap on a name chooses its place, and another on the same spot goes there" {
  tab = open_at(Diary { seed: 71 }, 390, 844)
  on_name = center(larkspur_flat).plus(0.0, -41.0)
  tap_map(tab, on_name)
  expect billed(tab) == "Larkspur Flat +62"
  wait(1s)
  tap_map(tab, on_name)
  expect standing(tab)[3] == "612" and tab.has_text(css(".bill h3"), "Larkspur Flat")
}

test "a name on the skyline can be tapped" {
  tab = open_at(Diary { seed: 71 }, 390, 844)
  tap_map(tab, center(coyote_bench).plus(0.0, -41.0))
  expect billed(tab) == "Coyote Bench +27"
}

test "a mouse that rests on a name shows the route steadily, and a double click takes it" {
  set_time_limit(120s)
  tab = open_at(Diary { seed: 71 }, 1366, 768)
  tab.set_frame_rate(5)
  wait(1s)
  for tremor in [0.0, 1.0, 0.0, 2.0] {
    point_on_map(tab, e_of_elk_park.plus(tremor, 0.0))
    wait(250ms)
    expect map_color(tab, center(elk_park)) == pointed_blue
  }

  tab.double_click(css("canvas"))
  expect standing(tab)[3] == "612" and tab.has_text(css(".bill h3"), "Elk Park")
}

// The names on a map that has no route on it. Their widths are only near the browser's.
fn names_at_rest(tab: BrowserTab, take saved: Diary) -> List<Label> {
  played = saved.replay()
  text_size = max(14.0, 9.0 * geometry.width / tab.bounding_box(css("canvas")).width)
  shown = labels.lay_out(
    scene.at_rest(played, [0]),
    played.valley,
    [],
    text_size,
    (text, size) => 0.58 * size * F64(text.char_count()),
  )

  shown.filter(label => label.style == :place_name)
}

// Points toward two opposite corners of a name.
fn ends_of(name: Label) -> List<Point> {
  [0.15, 0.85].map(part => Point {
    x: name.area.left + part * name.area.wide,
    y: name.area.top + part * name.area.tall,
  })
}

fn heading(tab: BrowserTab) -> List<Text> { tab.texts(css(".bill h3 span")) }

test "each end of each name means its place to a finger, through a double tap and the march" {
  set_time_limit(120s)
  saved = each(Diary { seed: 71 }, saved_game(1))
  tab = open_at(saved, 390, 844)
  for name in names_at_rest(tab, saved) {
    for point in ends_of(name) {
      for gap in [1s, 300ms, 1s] {
        tap_map(tab, point)
        expect heading(tab) == name.lines
        wait(gap)
      }

      expect tab.has_text(css("#question"), if saved.moves.is_empty() { "sleep" } else { "graze" })
      tab.store(:local, "winter-herd", json.encode(saved))
      wait(2s)
    }
  }
}

test "each end of each name means its place to a mouse, which comes to it over other ground" {
  set_time_limit(120s)
  saved = each(Diary { seed: 71 }, saved_game(33))
  tab = open_at(saved, 1366, 768)
  for name in names_at_rest(tab, saved) {
    for point in ends_of(name) {
      // The route to the ground above may hide the name before the mouse gets there.
      for shift in [-19.0, 0.0] {
        point_on_map(tab, point.plus(0.0, shift))
        wait(1s)
      }

      click_map(tab, point.plus(1.0, 0.0))
      expect heading(tab) == name.lines
      tab.press("escape")
    }
  }
}

test "once a march has moved a name, its old spot is ground again" {
  tab = open_at(Diary { seed: 71 }, 1366, 768)
  tap_map(tab, e_of_elk_park)
  wait(1s)
  steps.march(tab)
  wait(1s)
  tap_map(tab, e_of_elk_park)
  expect heading(tab) == ["Open snow"]
}

test "a mouse that leaves a name, for the ground beside it, chooses that ground" {
  tab = open_at(Diary { seed: 71 }, 1366, 768)
  click_map(tab, e_of_elk_park)
  wait(1s)
  click_map(tab, e_of_elk_park.plus(-30.0, 0.0))
  expect heading(tab) == ["Open snow"] and standing(tab)[3] == "550"
}

test "a mouse can reach a name that the chosen place's caption was hiding" {
  // The caption of the open snow that's east of Old Kettle lies over "Larkspur Flat".
  tab = open_at(Diary { seed: 71 }, 1366, 768)
  click_map(tab, center(59))
  point_on_map(tab, center(59).plus(1.0, 0.0))
  wait(1s)
  click_map(tab, center(larkspur_flat).plus(-30.0, -34.0))
  expect heading(tab) == ["Larkspur Flat"]
}

test "the name at the head of a caption means its place too" {
  tab = open_at(Diary { seed: 71 }, 390, 844)
  tap_map(tab, center(larkspur_flat))
  wait(1s)
  tap_map(tab, center(larkspur_flat).plus(60.0, -150.0))
  expect standing(tab)[3] == "612" and heading(tab) == ["Larkspur Flat"]
}
