// What a point on the map means. It means the ground under it, unless it's on a place's name, or on
// the spot that the pointer is holding. pointer.stet says how long a spot is held.
import ./paint/geometry { Point }
import ./paint/labels { Area, Label, Layout }
import ./rules/grid { Place }

// A place's name on the map, by itself or at the head of a caption.
pub data Name { place: Place, area: Area }

// A part of the picture that means a place: a name, or one point of the ground.
pub type Spot = name(Name) | ground(place: Place, point: Point)

pub fn Spot.place(self) -> Place {
  match self {
    :name(name) => name.place
    :ground(place, _) => place
  }
}

fn Spot.has(self, point: Point) -> Bool {
  match self {
    :name(name) => name.area.has(point)
    :ground(_, own) => own == point
  }
}

// While a spot is held, no other place's name may come back onto it.
fn Spot.keeps_off(self, label: Label) -> Bool {
  label.place != @place() and match self {
    :name(name) => label.area.overlaps(name.area)
    :ground(_, point) => label.area.surrounds(point)
  }
}

// `held` is the spot that the pointer was on last. It keeps its meaning, though its name may have
// made way for the route.
pub fn spot_at(point: Point, held: Spot?, names: [Name]) -> Spot? {
  spec is_held = held is some(last) and last.has(point)
  spec is_named = any name in names { name.area.has(point) }
  claim if is_held { result?.place() == held?.place() }
  claim if not is_held and not is_named { result?.place() == geometry.place_under(point) }
  claim if not is_held and is_named {
    any name in names { name.area.has(point) and result?.place() == name.place }
  }

  if held is some(spot) and spot.has(point) { return spot }
  if names.first_where(name => name.area.has(point)) is some(name) { return Spot.name(name) }
  Spot.ground(try geometry.place_under(point), point)
}

// The labels to paint while this spot is held, in order.
pub fn labels_shown(layout: Layout, held: Spot?) -> List<Label> {
  not_kept_off(layout.uncovered_names(), held) + layout.others
}

// The names of one frame. `usual` has each at its usual spot, whether or not it's shown there.
pub data Names { shown: List<Name> = [], within_reach: List<Name> = [], usual: List<Name> = [] }

// Only a mouse points, so a finger gets no name that's hidden.
pub fn names_in(layout: Layout, held: Spot?, is_pointing: Bool) -> Names {
  Names {
    shown: names_among(labels_shown(layout, held)),
    within_reach: if is_pointing { names_within_reach(layout, held) } else { [] },
    usual: names_among(layout.usual_names),
  }
}

// Those that a point may be on. Where two overlap, the one that's shown comes first.
pub fn Names.targets(self) -> List<Name> { @shown + @within_reach }

// Whether this name is gone from its spot, and won't come back when the routes go.
pub fn Names.has_moved(self, name: Name) -> Bool { not @shown.has(name) and not @usual.has(name) }

// A mouse comes to a name over other ground, or from another name, and what that brings up mustn't
// take the name away. Only the chosen route's depths do, and ground that the mouse is already on.
fn names_within_reach(layout: Layout, held: Spot?) -> List<Name> {
  ground: Spot? = if held is some(:ground(_, _)) { held } else { none }
  clear = layout.usual_names.filter(name => name.is_clear_of(layout.chosen_depths))
  names_among(not_kept_off(clear, ground))
}

fn not_kept_off(names: [Label], held: Spot?) -> List<Label> {
  names.filter(name => not (held is some(spot) and spot.keeps_off(name)))
}

fn names_among(labels: [Label]) -> List<Name> {
  labels.filter_map(label => Name { place: try label.place, area: label.first_line() })
}
