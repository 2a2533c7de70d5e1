// The words on the map, and where each goes. Nothing is drawn here, so tests can read them back.
import ../rules/grid { Place }
import ../rules/valley { Valley }
import ./geometry { Point, center, height, width }
import ./scene { Scene }

// A march that's being considered. It has no path if it would be refused.
pub data Proposal { goal: Place, path: List<Place>?, caption: List<Text>, is_perilous: Bool }

// `margin` and `line_height` are in multiples of the text's size.
pub table Style | scale: F64 | margin: F64 | line_height: F64 | paper: Str                | ink: Str {
  grass         | 1.0        | 0.4         | 1.5              | "#fff6da"                 | "#6b4c0c"
  place_name    | 0.9        | 0.35        | 1.3              | "rgb(255 255 255 / 0.72)" | "#22324f"
  feet          | 1.0        | 0.2         | 1.2              | "#24508f"                 | "#fff"
  caption       | 1.15       | 0.4         | 1.5              | "rgb(20 30 50 / 0.9)"     | "#fff"
  peril         | 1.15       | 0.4         | 1.5              | "rgb(112 30 22 / 0.93)"   | "#fff"
}

pub data Area { left: F64, top: F64, wide: F64, tall: F64 }

pub fn Area.overlaps(self, other: Area) -> Bool {
  @left < other.left + other.wide
    and other.left < @left + @wide
    and @top < other.top + other.tall
    and other.top < @top + @tall
}

pub fn Area.has(self, point: Point) -> Bool {
  @left <= point.x <= @left + @wide and @top <= point.y <= @top + @tall
}

// The same, but for the area's very edge.
pub fn Area.surrounds(self, point: Point) -> Bool {
  @left < point.x < @left + @wide and @top < point.y < @top + @tall
}

// A label has a `place` if its first line is that place's name.
pub data Label {
  lines: List<Text>,
  style: Style,
  text_size: F64,
  area: Area,
  first_line_width: F64,
  place: Place? = none,
}

// From the middle of one line to the next, in multiples of the text's size.
const line_spacing = 1.3

// How far the middle of a line is below the label's top. The lines are centered as a block.
pub fn Label.line_middle(self, index: Int) -> F64 {
  @area.tall / 2.0 + line_spacing * @text_size * (F64(index) - F64(@lines.size - 1) / 2.0)
}

// The first line's part of the label, which goes from the top to halfway to where a second would
// be.
pub fn Label.first_line(self) -> Area {
  (wide, tall) = (@first_line_width, @line_middle(0) + line_spacing * @text_size / 2.0)
  Area { left: @area.left + (@area.wide - wide) / 2.0, top: @area.top, wide, tall }
}

// `measure` gives the width of some text at a size.
fn Label.new(lines: [Text], style: Style, base_size: F64, measure: fn(Str, F64) -> F64) -> Label {
  text_size = style.scale * base_size
  widths = lines.map(line => measure(line, text_size) + 2.0 * style.margin * text_size)
  var wide = 0.0
  for line_width in widths { wide = max(wide, line_width) }
  tall = style.line_height * text_size * F64(lines.size)
  area = Area { left: 0.0, top: 0.0, wide, tall }
  Label { lines, style, text_size, area, first_line_width: widths[0] }
}

// Puts the middle of its lower edge at `foot`, or as near to that as keeps it in the picture.
fn Label.at(self, foot: Point) -> Label {
  left = max(min(foot.x - @area.wide / 2.0, width - @area.wide - 4.0), 4.0)
  top = max(min(foot.y, height - 2.0) - @area.tall, 4.0)
  Label { ..self, area: Area { ..@area, left, top } }
}

pub fn Label.is_clear_of(self, others: [Label]) -> Bool {
  others.all(other => not @area.overlaps(other.area))
}

// `usual_names` has each name at its usual spot, even if it's covered there. `others` has the
// counts of grass, the caption and the depths, in the order to paint them, and `chosen_depths` has
// those of the depths that are on the chosen route.
pub data Layout { usual_names: List<Label>, others: List<Label>, chosen_depths: List<Label> }

// A name never moves out of the way, since it would then take the clicks on other ground.
pub fn Layout.uncovered_names(self) -> List<Label> {
  @usual_names.filter(name => name.is_clear_of(@others))
}

// The text is larger, in the picture's units, when the picture is only this many pixels wide.
pub fn text_size_at(screen_width: F64) -> F64 { max(14.0, 9.0 * width / screen_width) }

// `valley` is the one that the marches are planned in. If there are two, the one that's pointed at
// gets the caption.
pub fn lay_out(
  scene: Scene,
  valley: Valley,
  chosen: Proposal?,
  pointed: Proposal?,
  text_size: F64,
  measure: fn(Str, F64) -> F64,
) -> Layout {
  chosen_depths = depth_labels(valley, chosen, text_size, measure)
  depths = chosen_depths + depth_labels(valley, pointed, text_size, measure)
  grass = grass_labels(scene, text_size, measure)
  var others = grass.filter(label => label.is_clear_of(depths))
  if (if pointed is none { chosen } else { pointed }) is some(march) {
    is_named = valley.known.has(march.goal) and valley.land.sites[march.goal].name is not none
    place: Place? = if is_named { march.goal } else { none }
    others.push(Label { ..caption(march, depths, text_size, measure), place })
  }

  others += depths
  Layout { usual_names: usual_names(scene, grass, text_size, measure), others, chosen_depths }
}

fn grass_labels(scene: Scene, text_size: F64, measure: fn(Str, F64) -> F64) -> List<Label> {
  if scene.hour == :night or scene.is_spring { return [] }
  scene.meadows().map(((place, grass)) => {
    below = if scene.path == [place] { 2.0 } else { 31.0 }
    Label(["{grass}"], :grass, text_size, measure)
      .at(center(place).plus(0.0, below + text_size / 2.0))
  })
}

// A name's usual spot is above its place, or else below. It has none if it would cover a count of
// grass, a named place or another name. No route or pointer has any say in this.
fn usual_names(
  scene: Scene,
  grass: [Label],
  text_size: F64,
  measure: fn(Str, F64) -> F64,
) -> List<Label> {
  named = scene.named_places()
  middles = named.map(((place, _)) => {
    Area { left: center(place).x - 20.0, top: center(place).y - 10.0, wide: 40.0, tall: 20.0 }
  })

  var names = List<Label>()
  for (place, name) in named {
    label = Label { ..Label([name], :place_name, text_size, measure), place }
    below = center(place).plus(0.0, 34.0 + text_size / 2.0 + label.area.tall)
    above = center(place).plus(0.0, -26.0)

    // Above the herd, it may hide the leaders' marks.
    sides = if scene.path.last() == place { [below, above] } else { [above, below] }
    for side in sides {
      placed = label.at(side)
      is_on_a_place = middles.any(middle => middle.overlaps(placed.area))
      if placed.is_clear_of(grass) and placed.is_clear_of(names) and not is_on_a_place {
        names.push(placed)
        break
      }
    }
  }

  names
}

// The feet of snow on each step that needs breaking.
fn depth_labels(
  valley: Valley,
  march: Proposal?,
  text_size: F64,
  measure: fn(Str, F64) -> F64,
) -> List<Label> {
  path = march?.path else return []

  // In a small picture, "ft" wouldn't fit between one step and the next.
  unit = if text_size > 16.0 { "′" } else { " ft" }
  var labels = List<Label>()
  for index in 1..path.size {
    (from, to) = (path[index - 1], path[index])
    feet = valley.snow.depth_between(valley.land, from, to)
    if feet == 0 { continue }
    label = Label(["{feet}{unit}"], :feet, text_size, measure)
    labels.push(label.at(center(from).toward(center(to), 0.5).plus(0.0, label.area.tall / 2.0)))
  }

  labels
}

// The caption goes on the side of its goal that the route doesn't come from. If it would hide a
// depth there, it goes beside the goal, or else up in the sky.
fn caption(
  march: Proposal,
  depths: [Label],
  text_size: F64,
  measure: fn(Str, F64) -> F64,
) -> Label {
  label =
    Label(march.caption, if march.is_perilous { :peril } else { :caption }, text_size, measure)
  (goal, wide, tall) = (center(march.goal), label.area.wide, label.area.tall)
  is_from_north = march.path is some(path)
    and path.get(path.size - 2) is some(before)
    and center(before).y < goal.y
  offset = if is_from_north and goal.y + 46.0 + tall < height { 46.0 + tall } else { -44.0 }
  var spots: List<Point> = [goal.plus(0.0, offset)]
  if goal.x + 46.0 + wide < width { spots.push(goal.plus(46.0 + wide / 2.0, tall / 2.0)) }
  if goal.x - 46.0 - wide > 0.0 { spots.push(goal.plus(-46.0 - wide / 2.0, tall / 2.0)) }
  spots.map(spot => label.at(spot)).first_where(placed => placed.is_clear_of(depths))
    else label.at(Point { x: goal.x, y: 0.0 })
}
