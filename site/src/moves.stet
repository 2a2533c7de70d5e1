// The presses that make a move, and the two guards against a double click: it never makes two
// moves, and it never pays a cost that its own first half brought up.
import ./presses { Press }
import ./rules/grid { Place }
import ./rules/routine { March }
import ./selection
import ./session

// The last press that made a move, and the last that brought up a cost on the map.
var moved_by: Press? = none
var priced_by: Press? = none

fn once<E>(press: Press, move: fn() fails E) {
  if press.doubles(@moved_by) { return }
  @moved_by = press
  move()
}

// The first click shows the cost, and a second on the same place pays it. A finger can't point, so
// unless pointing has already shown the cost, a double tap doesn't pay it.
pub fn click_map(place: Place?, press: Press) {
  if place is not none and place == selection.chosen {
    march(press)
  } else {
    if place != selection.pointed { @priced_by = press }
    selection.choose(place)
  }
}

pub fn march(press: Press) {
  if press.doubles(@priced_by) { return }
  :quoted(quote) = selection.offer else return
  agreed = March { team: selection.team, goal: selection.goal, quote }
  once(press, () => session.make_marches([agreed]))
}

pub fn repeat_yesterday(press: Press) {
  day = copy selection.same_day else return
  once(press, () => session.make_marches([day.morning, day.dusk]))
}

pub fn pass_summer(press: Press) {
  if session.played.phase == :spring { once(press, () => session.pass_summer()) }
}

pub fn start_over(seed: Int, press: Press) { once(press, () => session.start_over(seed)) }

pub fn retry_winter(press: Press) { once(press, () => session.retry_winter()) }
