// Steps that the page tests share.
import json
import test_tabs { BrowserTab, css, open_blank_tab, wait }
import ./paint/animals { Actor }
import ./paint/geometry { Point }
import ./rules/diary { Diary }
import ./rules/grid { Place }

const save_key = "winter-herd"

// Gaps after which a press counts as one of its own. The second is enough if either is of a key.
pub const past_double_click = 700ms
pub const past_double_key = 450ms

// The color of the route to a place that's pointed at.
pub const pointed_blue = (0x3f, 0x5f, 0x96)

pub fn open_game() -> BrowserTab { open_saved(Diary { seed: 4 }) }

// Painting is slow in a test, so there are few frames.
pub fn open_saved(saved: Diary, is_touch_screen: Bool = false) -> BrowserTab {
  tab = open_blank_tab()
  if is_touch_screen { tab.add_touch_screen() }
  put_save(tab, json.encode(saved))
  tab.set_frame_rate(1)
  tab.visit("/")
  tab
}

pub fn save_of(tab: BrowserTab) -> Text? { tab.stored(:local, save_key) }

// Saves as another tab would. A tab that has been asleep doesn't hear of it.
pub fn put_save(tab: BrowserTab, text: Str, is_heard: Bool = true) {
  tab.store(:local, save_key, text, is_heard: is_heard)
}

pub fn choose(tab: BrowserTab, place: Str) { tab.click(css(".choice strong", text: place)) }

pub fn lead_with(tab: BrowserTab, name: Str) { tab.click(css(".animal strong", text: name)) }

pub fn join_or_leave(tab: BrowserTab, name: Str) { tab.click("{name} is in the team") }

// The names on the cards that are marked as leading.
pub fn leaders(tab: BrowserTab) -> List<Text> { tab.texts(css(".leader strong")) }

pub fn march(tab: BrowserTab) {
  tab.click(css("#march"))
  wait(past_double_click)
}

pub fn march_to(tab: BrowserTab, place: Str) {
  choose(tab, place)
  march(tab)
}

pub fn bill(tab: BrowserTab) -> Text { tab.texts(css(".bill :is(dt, dd, p)")).join(" ") }

// The bill's place and its sum.
pub fn billed(tab: BrowserTab) -> Text { tab.texts(css(".bill :is(h3 span, .total dd)")).join(" ") }

fn on_screen(tab: BrowserTab, point: Point) -> Point {
  scale = tab.bounding_box(css("canvas")).width / geometry.width
  Point { x: point.x * scale, y: point.y * scale }
}

pub fn point_on_map(tab: BrowserTab, point: Point) {
  at = on_screen(tab, point)
  tab.point_at(css("canvas"), at.x, at.y)
}

// Clicks without moving the mouse.
pub fn click_here(tab: BrowserTab) {
  tab.pointer_down()
  tab.pointer_up()
}

pub fn click_map(tab: BrowserTab, point: Point) {
  point_on_map(tab, point)
  click_here(tab)
}

pub fn tap_map(tab: BrowserTab, point: Point) {
  at = on_screen(tab, point)
  tab.finger_down(css("canvas"), at.x, at.y)
  tab.finger_up()
}

pub fn map_color(tab: BrowserTab, point: Point) -> (Int, Int, Int) {
  at = on_screen(tab, point)
  color = tab.color_at(css("canvas"), at.x, at.y)
  (color.r, color.g, color.b)
}

// Where a leader's mark would be on one of the six founders, as they stand at this place.
pub fn mark_of(actor: Actor, place: Place) -> Point {
  figure = animals.figure(actor, 6, [place], 1.0, :standing)
  size = if actor.kind == :bull { 1.1 } else { 0.9 }
  figure.at.plus(size * (if figure.faces_west { -5.0 } else { 5.0 }), size * -36.0)
}

pub fn standing(tab: BrowserTab) -> List<Text> { tab.texts(css(".masthead dd")) }

// The fat on each card, without the change that the next march would make.
pub fn fat_shown(tab: BrowserTab) -> Text {
  tab.texts(css(".animal .fat")).map(text => Text(text.cut(' ').0)).join(" ")
}

// The rows of the table inside this element, each as "cell | cell | cell".
pub fn rows_of(tab: BrowserTab, selector: Str, columns: Int) -> List<Text> {
  tab.texts(css("{selector} tbody td")).chunks(columns).map(cells => cells.join(" | "))
}

pub fn ledger_rows(tab: BrowserTab) -> List<Text> { rows_of(tab, "dialog", 4) }
