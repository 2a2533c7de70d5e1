// The words on the map, and where each goes. Nothing is drawn here, so tests can read them back.
import ../rules/grid { Place }
import ../rules/valley { Valley }
import ./geometry { Point, center, height, width }
import ./scene { Scene }

// A march that's being considered. Its path is empty if it would be refused.
pub data Proposal { goal: Place, path: List<Place>, caption: List<Text>, is_perilous: Bool }

// `margin` and `line_height` are in multiples of the text's size.
pub table Style | scale: F64 | margin: F64 | line_height: F64 | paper: Str                | ink: Str {
  grass         | 1.0        | 0.4         | 1.5              | "#fff6da"                 | "#6b4c0c"
  place_name    | 0.9        | 0.35        | 1.3              | "rgb(255 255 255 / 0.72)" | "#22324f"
  feet          | 1.0        | 0.2         | 1.2              | "#24508f"                 | "#fff"
  caption       | 1.15       | 0.4         | 1.5              | "rgb(20 30 50 / 0.9)"     | "#fff"
  peril         | 1.15       | 0.4         | 1.5              | "rgb(112 30 22 / 0.93)"   | "#fff"
}

pub data Area { left: F64, top: F64, wide: F64, tall: F64 }

fn Area.overlaps(self, other: Area) -> Bool {
  @left < other.left + other.wide
    and other.left < @left + @wide
    and @top < other.top + other.tall
    and other.top < @top + @tall
}

fn Area.has(self, point: Point) -> Bool {
  @left <= point.x <= @left + @wide and @top <= point.y <= @top + @tall
}

// A part of the picture that means a place to the pointer: a name, or one point of the ground.
pub data Spot { place: Place, area: Area }

pub fn Spot.is_name(self) -> Bool { @area.wide > 0.0 }

// `held` is the spot that the pointer was on last. It keeps its meaning, though its name may have
// made way for the route.
pub fn spot_at(point: Point, held: Spot?, names: [Spot]) -> Spot? {
  spec is_held = held is some(last) and last.area.has(point)
  spec is_named = any name in names { name.area.has(point) }
  claim if is_held { result?.place == held?.place }
  claim if not is_held and not is_named { result?.place == geometry.place_under(point) }
  claim if not is_held and is_named {
    any name in names { name.area.has(point) and result?.place == name.place }
  }

  if held is some(spot) and spot.area.has(point) { return spot }
  names.first_where(name => name.area.has(point)) else Spot {
    place: try geometry.place_under(point),
    area: Area { left: point.x, top: point.y, wide: 0.0, tall: 0.0 },
  }
}

// A label has a `place` if its first line is that place's name.
pub data Label { lines: List<Text>, style: Style, text_size: F64, area: Area, place: Place? = none }

// From the middle of one line to the next, in multiples of the text's size.
pub const line_spacing = 1.3

pub fn names_among(labels: [Label], measure: fn(Str, F64) -> F64) -> List<Spot> {
  labels.filter_map(label => Spot { place: try label.place, area: label.first_line(measure) })
}

fn Label.first_line(self, measure: fn(Str, F64) -> F64) -> Area {
  wide = measure(@lines[0], @text_size) + 2.0 * @style.margin * @text_size
  tall = (@area.tall - line_spacing * @text_size * F64(@lines.size - 2)) / 2.0
  Area { left: @area.left + (@area.wide - wide) / 2.0, top: @area.top, wide, tall }
}

// `measure` gives the width of some text at a size.
fn Label.new(lines: [Text], style: Style, base_size: F64, measure: fn(Str, F64) -> F64) -> Label {
  text_size = style.scale * base_size
  var wide = 0.0
  for line in lines {
    wide = max(wide, measure(line, text_size) + 2.0 * style.margin * text_size)
  }

  tall = style.line_height * text_size * F64(lines.size)
  Label { lines, style, text_size, area: Area { left: 0.0, top: 0.0, wide, tall } }
}

// Puts the middle of its lower edge at `foot`, or as near to that as keeps it in the picture.
fn Label.at(self, foot: Point) -> Label {
  left = max(min(foot.x - @area.wide / 2.0, width - @area.wide - 4.0), 4.0)
  top = max(min(foot.y, height - 2.0) - @area.tall, 4.0)
  Label { ..self, area: Area { ..@area, left, top } }
}

fn Label.is_clear_of(self, others: [Label]) -> Bool {
  others.all(other => not @area.overlaps(other.area))
}

// Whether this name lies on a spot that means another place to the pointer.
fn Label.contradicts(self, held: Spot?) -> Bool {
  held is some(spot) and spot.place != @place and spot.area.overlaps(@area)
}

// The labels, in the order to paint them. `valley` is the one that the marches are planned in, and
// the last of those gets the caption. `text_size` is larger when the picture is small.
pub fn lay_out(
  scene: Scene,
  valley: Valley,
  marches: [Proposal],
  text_size: F64,
  measure: fn(Str, F64) -> F64,
  held: Spot? = none,
) -> List<Label> {
  depths = depth_labels(valley, marches, text_size, measure)
  grass = grass_labels(scene, text_size, measure)
  var labels = grass.filter(label => label.is_clear_of(depths))
  if marches.last() is some(march) and not march.caption.is_empty() {
    is_named = valley.known.has(march.goal) and valley.land.sites[march.goal].name is not none
    place: Place? = if is_named { march.goal } else { none }
    labels.push(Label { ..caption(march, depths, text_size, measure), place })
  }

  labels += depths

  // A name never moves out of the way, since it would then take the clicks on other ground.
  names = usual_names(scene, grass, text_size, measure)
  names.filter(name => name.is_clear_of(labels) and not name.contradicts(held)) + labels
}

// A mouse reaches a name over other ground, whose route and caption mustn't take the name away.
pub fn names_within_reach(
  scene: Scene,
  valley: Valley,
  chosen: Proposal?,
  text_size: F64,
  measure: fn(Str, F64) -> F64,
  held: Spot?,
) -> List<Spot> {
  marches = [chosen].filter_map(march => Proposal { ..try march, caption: [] })

  // Nor may a name that it's on. Ground that it's already on stays ground.
  ground: Spot? = if held is some(spot) and spot.is_name() { none } else { held }
  names_among(lay_out(scene, valley, marches, text_size, measure, held: ground), measure)
}

fn grass_labels(scene: Scene, text_size: F64, measure: fn(Str, F64) -> F64) -> List<Label> {
  if scene.hour == :night or scene.is_spring { return [] }
  scene.meadows().map(((place, grass)) => {
    below = if scene.path == [place] { 2.0 } else { 31.0 }
    Label(["{grass}"], :grass, text_size, measure)
      .at(center(place).plus(0.0, below + text_size / 2.0))
  })
}

// A name's usual spot is above its place, or else below. It has none if it would cover a count of
// grass, a named place or another name. No route or pointer has any say in this.
fn usual_names(
  scene: Scene,
  grass: [Label],
  text_size: F64,
  measure: fn(Str, F64) -> F64,
) -> List<Label> {
  named = scene.named_places()
  middles = named.map(((place, _)) => {
    Area { left: center(place).x - 20.0, top: center(place).y - 10.0, wide: 40.0, tall: 20.0 }
  })

  var names = List<Label>()
  for (place, name) in named {
    label = Label { ..Label([name], :place_name, text_size, measure), place }
    below = center(place).plus(0.0, 34.0 + text_size / 2.0 + label.area.tall)
    above = center(place).plus(0.0, -26.0)

    // Above the herd, it may hide the leaders' marks.
    sides = if scene.path.last() == place { [below, above] } else { [above, below] }
    for side in sides {
      placed = label.at(side)
      is_on_a_place = middles.any(middle => middle.overlaps(placed.area))
      if placed.is_clear_of(grass) and placed.is_clear_of(names) and not is_on_a_place {
        names.push(placed)
        break
      }
    }
  }

  names
}

// The feet of snow on each step that needs breaking.
fn depth_labels(
  valley: Valley,
  marches: [Proposal],
  text_size: F64,
  measure: fn(Str, F64) -> F64,
) -> List<Label> {
  // In a small picture, "ft" wouldn't fit between one step and the next.
  unit = if text_size > 16.0 { "′" } else { " ft" }
  var labels = List<Label>()
  for march in marches {
    for index in 1..march.path.size {
      (from, to) = (march.path[index - 1], march.path[index])
      feet = valley.snow.depth_between(valley.land, from, to)
      if feet == 0 { continue }
      label = Label(["{feet}{unit}"], :feet, text_size, measure)
      labels.push(label.at(center(from).toward(center(to), 0.5).plus(0.0, label.area.tall / 2.0)))
    }
  }

  labels
}

// The caption goes on the side of its goal that the route doesn't come from. If it would hide a
// depth there, it goes beside the goal, or else up in the sky.
fn caption(
  march: Proposal,
  depths: [Label],
  text_size: F64,
  measure: fn(Str, F64) -> F64,
) -> Label {
  label =
    Label(march.caption, if march.is_perilous { :peril } else { :caption }, text_size, measure)
  (goal, wide, tall) = (center(march.goal), label.area.wide, label.area.tall)
  is_from_north = march.path.get(march.path.size - 2) is some(before) and center(before).y < goal.y
  offset = if is_from_north and goal.y + 46.0 + tall < height { 46.0 + tall } else { -44.0 }
  var spots: List<Point> = [goal.plus(0.0, offset)]
  if goal.x + 46.0 + wide < width { spots.push(goal.plus(46.0 + wide / 2.0, tall / 2.0)) }
  if goal.x - 46.0 - wide > 0.0 { spots.push(goal.plus(-46.0 - wide / 2.0, tall / 2.0)) }
  spots.map(spot => label.at(spot)).first_where(placed => placed.is_clear_of(depths))
    else label.at(Point { x: goal.x, y: 0.0 })
}
