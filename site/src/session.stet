// The game that's being played, and the march that the player is considering.
import ./rules/game { Game }
import ./rules/grid { Place }
import ./rules/quote

pub var played = Game(4)
pub var chosen: Place? = none
var chosen_leader = 0

pub live leader = @played.herd.leader(@chosen_leader)
pub live goal: Place = @chosen else @played.place
pub live offer = quote.offer(@played, @leader, @goal)

pub fn choose(place: Place?) { @chosen = place }

pub fn choose_leader(number: Int) { @chosen_leader = number }

// The pause stops a double click from spending the next march too, before its cost has been seen.
pub action march() {
  skip if running

  if @offer is not :quoted(_) { return }
  @played.march(@leader, @goal)
  @chosen = none
  await sleep(400ms)
}
