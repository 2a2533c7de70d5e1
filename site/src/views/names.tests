// What the pointer means on the map. Unless a test says otherwise, it's in valley 71.
import json
import test_tabs { BrowserTab, css, wait }
import ../paint/geometry { Point, center }
import ../paint/labels { Label }
import ../paint/scene
import ../places/valley_71 {
  coyote_bench, east_of_home, elk_park, first_morning, larkspur_flat, old_kettle, pines,
}
import ../rules/diary { Diary, Move }
import ../rules/fixtures { saved_game, year_moves }
import ../rules/grid { Place }
import ../steps {
  billed, click_here, click_map, map_color, open_saved, point_on_map, pointed_blue, put_save,
  standing, tap_map,
}

with test_tabs

const e_of_elk_park = center(elk_park).plus(-24.0, -34.0)
const l_of_larkspur_flat = center(larkspur_flat).plus(-40.0, -34.0)
const head_of_larkspur_flat = center(larkspur_flat).plus(0.0, -102.0)

// What can take a name away from its spot.
type Removal = march | key | other_tab | wider_window

fn open_at(saved: Diary, width: Int, height: Int) -> BrowserTab {
  tab = open_saved(saved)
  tab.resize(width, height)
  wait(2s)
  tab
}

fn open_laptop(moves: [Move]) -> BrowserTab { open_at(Diary { seed: 71, moves }, 1366, 768) }

fn heading(tab: BrowserTab) -> List<Text> { tab.texts(css(".bill h3 span")) }

fn screen_pixel(tab: BrowserTab) -> F64 { geometry.width / tab.bounding_box(css("canvas")).width }

// The mouse moves about 6 px at a time, and the map is drawn after each move.
fn glide(tab: BrowserTab, from: Point, to: Point) {
  pixels = (to.x - from.x).hypot(to.y - from.y) / screen_pixel(tab)
  moves = (pixels / 6.0).ceil().to_int() else panic("the way is finite")
  for move in 0..=moves {
    point_on_map(tab, from.toward(to, F64(move) / F64(moves)))
    wait(1s)
  }
}

fn glide_to_pines(tab: BrowserTab) {
  glide(tab, center(pines).plus(0.0, 30.0 * screen_pixel(tab)), center(pines))
}

// The names on a map that has no route on it. Their widths are only near the browser's.
fn names_at_rest(tab: BrowserTab, take saved: Diary) -> List<Label> {
  played = saved.replay()
  layout = labels.lay_out(
    scene.at_rest(played, [0]),
    played.valley,
    none,
    none,
    labels.text_size_at(tab.bounding_box(css("canvas")).width),
    (text, size) => 0.58 * size * F64(text.char_count()),
  )

  layout.usual_names
}

// Points toward two opposite corners of a name.
fn ends_of(name: Label) -> List<Point> {
  [0.15, 0.85].map(part => Point {
    x: name.area.left + part * name.area.wide,
    y: name.area.top + part * name.area.tall,
  })
}

// This looks along a line through a name's first letters, for their dark blue.
fn has_letters(tab: BrowserTab, from: Point) -> Bool {
  colors = List.filled_by(16, index => map_color(tab, from.plus(F64(index), 0.0)))
  colors.any(((red, _, _)) => red < 100) and colors.any(((red, _, _)) => red > 200)
}

// A name is shown at its usual spot or not at all.

test "a name that a caption covers is nowhere on the map, until the caption goes" {
  set_time_limit(120s)
  tab = open_laptop([])
  sides = [l_of_larkspur_flat, center(larkspur_flat).plus(-40.0, 49.0)]
  expect sides.map(side => has_letters(tab, side)) == [true, false]
  tab.press("right")
  wait(1s)
  expect not has_letters(tab, sides[1])
  tab.press("escape")
  wait(1s)
  expect sides.map(side => has_letters(tab, side)) == [true, false]
}

// A name that's shown means its place.

test "each end of each name means its place to a finger, through a double tap and the march" {
  set_time_limit(120s)
  saved = each(first_morning, saved_game(1))
  tab = open_at(saved, 390, 844)
  for name in names_at_rest(tab, saved) {
    for point in ends_of(name) {
      for gap in [1s, 300ms, 1s] {
        tap_map(tab, point)
        expect heading(tab) == name.lines
        wait(gap)
      }

      expect tab.has_text(css("#question"), if saved.moves.is_empty() { "sleep" } else { "graze" })
      put_save(tab, json.encode(saved))
      wait(2s)
    }
  }
}

test "a name on the skyline can be tapped" {
  tab = open_at(first_morning, 390, 844)
  tap_map(tab, center(coyote_bench).plus(0.0, -41.0))
  expect billed(tab) == "Coyote Bench +27"
}

test "a name at its usual spot means its place, even over the middle of another" {
  tab = open_laptop([diary.move_for([0], coyote_bench)])
  click_map(tab, center(pines))
  expect billed(tab) == "Coyote Bench −114" and tab.is_visible("Sleep here")
}

test "the name at the head of a caption means its place too" {
  tab = open_at(first_morning, 390, 844)
  tap_map(tab, center(larkspur_flat))
  wait(1s)
  tap_map(tab, center(larkspur_flat).plus(60.0, -150.0))
  expect standing(tab)[3] == "612" and heading(tab) == ["Larkspur Flat"]
}

// Ground that's under no name means itself.

test "a mouse that leaves a name, for the ground beside it, chooses that ground" {
  tab = open_laptop([])
  click_map(tab, e_of_elk_park)
  wait(1s)
  click_map(tab, e_of_elk_park.plus(-30.0, 0.0))
  expect heading(tab) == ["Open snow"] and standing(tab)[3] == "550"
}

test "a mouse that glides east from Old Kettle chooses the open snow that it stops on" {
  set_time_limit(120s)
  (goal, expected) = each((east_of_home, "Open snow −21"), (Place(60), "Open snow −46"))
  tab = open_laptop([])
  glide(tab, center(old_kettle), center(goal))
  click_here(tab)
  expect billed(tab) == expected
}

test "a double click at the end of that glide marches to the open snow" {
  set_time_limit(120s)
  tab = open_laptop([])
  glide(tab, center(old_kettle), center(east_of_home))
  for _ in 0..2 { click_here(tab) }
  expect standing(tab)[3] == "529" and heading(tab) == ["Open snow"]
}

test "a mouse that glides to the pines or the creek below Coyote Bench chooses them" {
  set_time_limit(120s)
  tab = open_laptop([])
  is_to_pines = each(true, false)
  if is_to_pines { glide_to_pines(tab) } else { glide(tab, center(31), center(18)) }
  click_here(tab)
  expect billed(tab) == if is_to_pines { "Pines −65" } else { "Warm creek −60" }
}

test "at dusk, a double click on those pines sleeps there" {
  set_time_limit(120s)
  tab = open_laptop([diary.move_for([0], larkspur_flat)])
  glide_to_pines(tab)
  click_here(tab)
  expect billed(tab) == "Pines −167"
  click_here(tab)
  expect standing(tab)[3] == "445"
}

test "a click on the middle of a place that the keys chose marches there" {
  tab = open_laptop([])
  tab.press("right")
  wait(1s)
  click_map(tab, center(east_of_home))
  expect standing(tab)[3] == "529" and heading(tab) == ["Open snow"]
}

test "on a tablet, a second tap marches to the open snow, though it's a little higher" {
  tab = open_saved(first_morning, is_touch_screen: true)
  tab.resize(768, 1024)
  wait(2s)
  tap_map(tab, center(east_of_home).plus(0.0, 7.0 * screen_pixel(tab)))
  expect billed(tab) == "Open snow −21"
  wait(1s)
  tap_map(tab, center(east_of_home))
  expect standing(tab)[3] == "529" and heading(tab) == ["Open snow"]
}

// A spot keeps its meaning while the pointer stays on it.

test "on a phone, a tap on a name chooses its place, and another on the same spot goes there" {
  tab = open_at(first_morning, 390, 844)
  on_name = center(larkspur_flat).plus(0.0, -41.0)
  tap_map(tab, on_name)
  expect billed(tab) == "Larkspur Flat +62"
  wait(1s)
  tap_map(tab, on_name)
  expect standing(tab)[3] == "612" and tab.has_text(css(".bill h3"), "Larkspur Flat")
}

test "a mouse that rests on a name shows the route steadily, and a double click takes it" {
  set_time_limit(120s)
  tab = open_laptop([])
  tab.set_frame_rate(5)
  wait(1s)
  for tremor in [0.0, 1.0, 0.0, 2.0] {
    point_on_map(tab, e_of_elk_park.plus(tremor, 0.0))
    wait(250ms)
    expect map_color(tab, center(elk_park)) == pointed_blue
  }

  tab.double_click(css("canvas"))
  expect standing(tab)[3] == "612" and tab.has_text(css(".bill h3"), "Elk Park")
}

test "a name that's tapped while the herd is walking keeps its meaning, if it hasn't moved" {
  // The caption of Larkspur Flat hides that name.
  tab = open_at(first_morning, 390, 844)
  steps.march_to(tab, "Elk Park")
  on_name = center(larkspur_flat).plus(0.0, -50.0)
  tap_map(tab, on_name)
  wait(4s)
  tap_map(tab, on_name)
  expect heading(tab) == ["Larkspur Flat"] and tab.has_text(css("#question"), "graze")
}

// A mouse can reach a name that was hidden on its way.

test "each end of each name means its place to a mouse, which comes to it over other ground" {
  set_time_limit(120s)
  saved = each(first_morning, saved_game(year_moves))
  tab = open_at(saved, 1366, 768)
  for name in names_at_rest(tab, saved) {
    for point in ends_of(name) {
      // The route to the ground above may hide the name before the mouse gets there.
      for shift in [-19.0, 0.0] {
        point_on_map(tab, point.plus(0.0, shift))
        wait(1s)
      }

      click_map(tab, point.plus(1.0, 0.0))
      expect heading(tab) == name.lines
      tab.press("escape")
    }
  }
}

test "a mouse can reach a name that the chosen place's caption was hiding" {
  // The caption of the open snow that's east of Old Kettle lies over "Larkspur Flat".
  tab = open_laptop([])
  click_map(tab, center(east_of_home))
  point_on_map(tab, center(east_of_home).plus(1.0, 0.0))
  wait(1s)
  click_map(tab, center(larkspur_flat).plus(-30.0, -34.0))
  expect heading(tab) == ["Larkspur Flat"]
}

test "a mouse glides to a name that's hidden on its way, and then clicks its caption's head" {
  set_time_limit(120s)
  tab = open_laptop([])
  glide(tab, center(east_of_home), l_of_larkspur_flat)
  click_here(tab)
  expect billed(tab) == "Larkspur Flat +62"
  wait(1s)
  click_map(tab, head_of_larkspur_flat)
  expect standing(tab)[3] == "612" and heading(tab) == ["Larkspur Flat"]
}

test "a mouse can go on from the head of a caption to the name that it hides" {
  // In valley 28, the head of Swan Flat's caption lies on the first letters of another name.
  tab = open_at(Diary { seed: 28 }, 1366, 768)
  click_map(tab, center(122))
  wait(1s)
  glide(tab, Point { x: 680.0, y: 640.0 }, Point { x: 680.0, y: 630.0 })
  click_here(tab)
  expect heading(tab) == ["Raven Meadow"]
}

// A name's old spot is ground again.

test "once a march has moved a name, its old spot is ground again" {
  tab = open_laptop([])
  tap_map(tab, e_of_elk_park)
  wait(1s)
  steps.march(tab)
  wait(1s)
  tap_map(tab, e_of_elk_park)
  expect heading(tab) == ["Open snow"]
}

test "a name's old spot is ground again after a double click, though the hand wasn't still" {
  set_time_limit(120s)
  tab = open_laptop([])

  // Several frames are drawn within a double click, and none may put off letting go.
  tab.set_frame_rate(5)
  point_on_map(tab, e_of_elk_park)
  wait(1s)
  for _ in 0..2 { click_here(tab) }
  point_on_map(tab, e_of_elk_park.plus(1.0, 0.0))
  wait(4s)
  for _ in 0..2 { click_here(tab) }
  expect heading(tab) == ["Open snow"] and standing(tab)[3] == "612"
}

test "the head of a caption is ground again after the double tap that marched from it" {
  // The caption of Elk Park is below it until the herd is there, and then above.
  on_head = center(elk_park).plus(-15.0, 58.0)
  tab = open_laptop([])
  tap_map(tab, center(elk_park))
  wait(1s)
  for _ in 0..2 { tap_map(tab, on_head) }
  wait(4s)
  tap_map(tab, on_head)
  expect heading(tab) == ["Open snow"] and standing(tab)[3] == "612"
}

test "however a name has left a spot, and whatever was on it, the spot soon means its ground" {
  set_time_limit(120s)
  (is_finger, removal) = (each(false, true), each(Removal.all))

  // On a phone, "Larkspur Flat" reaches this far, and on a laptop it doesn't.
  point = center(larkspur_flat).plus(-70.0, -31.0)
  tab = open_at(first_morning, 390, 844)
  if is_finger { tap_map(tab, point) } else { click_map(tab, point) }
  expect heading(tab) == ["Larkspur Flat"]
  wait(1s)
  match removal {
    :march => if is_finger { tap_map(tab, point) } else { click_here(tab) }
    :key => tab.press("g")
    :other_tab => put_save(tab, json.encode(Diary { seed: 4 }))
    :wider_window => tab.resize(1366, 768)
  }

  // This is the second half of a double tap, or a hand that isn't still.
  if removal != :wider_window {
    if is_finger { tap_map(tab, point) } else { point_on_map(tab, point.plus(3.0, 0.0)) }
  }

  wait(4s)
  if is_finger { tap_map(tab, point) } else { click_map(tab, point) }
  expect heading(tab) == ["Open snow"]
}
