// The spot of the map that the mouse or the finger is holding, and when it lets go. spots.stet says
// what a spot means.
import ./paint/geometry { Point }
import ./paint/labels { Layout }
import ./playback
import ./presses
import ./rules/grid { Place }
import ./selection
import ./spots { Names, Spot }

// The spot that the pointer was last on.
pub var held: Spot? = none

// A pointer goes by the map as it was last painted.
var names = Names {}

pub fn follow(layout: Layout, is_pointing: Bool) {
  @names = spots.names_in(layout, @held, is_pointing)
}

// Takes hold of the spot at this point, and returns the place that it means.
pub fn aim(point: Point) -> Place? {
  @held = spots.spot_at(point, @held, @names.targets())
  @held?.place()
}

// A spot is held while its route is shown, and then for the rest of a double click.
task let_go_once_unused {
  run while @held is some(spot)
    and spot.place() != selection.pointed
    and spot.place() != selection.chosen

  await sleep(presses.double_click)
  @held = none
}

// A march, or a new size of map, may move a name for good. Its old spot then lasts only for the
// rest of a double click, even if that has brought up its route again.
task let_go_once_moved {
  restart on playback.cue, @names.usual

  await sleep(presses.double_click)
  some(:name(name)) = copy @held else return
  if not @names.has_moved(name) { return }
  @held = none
  if selection.pointed == name.place { selection.point_at(none) }
}
