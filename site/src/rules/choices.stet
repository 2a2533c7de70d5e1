// The few places that are worth a first look: meadows in the morning, and shelter at dusk.
import ./game { Game }
import ./grid { Place }
import ./quote { Offer }

const most_suggestions = 3

pub data Choice { key place: Place, offer: Offer }

// The herd's gain in fat, or none if the march would be refused.
pub fn Choice.total(self) -> Int? {
  if @offer is :quoted(found) { found.total() } else { none }
}

pub fn Choice.death_count(self) -> Int {
  if @offer is :quoted(found) { found.deaths.size } else { 0 }
}

// These go from best to worst, and staying put is always among them.
pub fn shortlist(game: Game, team: [Int]) -> List<Choice> {
  if not game.is_winter() { return [] }
  elsewhere = grid.places.filter(place => place != game.place and game.valley.known.has(place))
  candidates = if game.phase == :morning {
    meadows(game, elsewhere)
  } else {
    shelters(game, team, elsewhere)
  }

  ranked(best(most_suggestions, game, team, candidates) + [choice_of(game, team, game.place)])
}

fn meadows(game: Game, places: [Place]) -> List<Place> {
  places.filter(place => game.valley.ground(place) == :meadow and game.is_worth_grazing(place))
}

// One grove is as warm as another, so only the best of those nearby is offered.
fn shelters(game: Game, team: [Int], places: [Place]) -> List<Place> {
  vents = places.filter(place => game.valley.ground(place) == :vent)
  groves = places.filter(
    place => game.valley.ground(place) == :pines and grid.distance(place, game.place) <= 2
  )
  vents + best(1, game, team, groves).map(choice => choice.place)
}

fn choice_of(game: Game, team: [Int], place: Place) -> Choice {
  Choice { place, offer: quote.offer(game, team, place) }
}

fn best(count: Size, game: Game, team: [Int], places: [Place]) -> List<Choice> {
  choices = ranked(places.map(place => choice_of(game, team, place)))
  choices[..min(count, choices.size)]
}

// A march that kills can look cheap, since the dead stop paying. So lives count before fat.
fn ranked(choices: [Choice]) -> List<Choice> {
  choices.sorted_by(
    choice => (choice.total() is none, choice.death_count(), -(choice.total() else 0))
  )
}
