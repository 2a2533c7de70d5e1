// Maps to lay out in a test that has no browser.
import ../places/valley_71
import ../rules/fixtures { saved_game, year_moves }
import ../rules/game { Game }
import ../rules/grid { Place }
import ../rules/quote
import ../spots
import ../words
import ./labels { Label, Layout, Proposal }
import ./scene

// The text's size on a laptop, and on a phone.
pub const small_text = 14.0
pub const large_text = 28.0

pub data Routes { chosen: Proposal? = none, pointed: Proposal? = none }

pub fn proposal(played: Game, team: [Int], goal: Place) -> Proposal {
  offer = quote.offer(played, team, goal)
  path: List<Place>? = if offer is :quoted(found) { found.path } else { none }
  Proposal { goal, path, caption: words.caption(played, team, goal, offer), is_perilous: false }
}

pub fn measure(text: Str, size: F64) -> F64 { 0.55 * size * F64(text.char_count()) }

pub fn layout_of(played: Game, routes: Routes, text_size: F64) -> Layout {
  at_rest = scene.at_rest(played, [0])
  labels.lay_out(at_rest, played.valley, routes.chosen, routes.pointed, text_size, measure)
}

// The labels that are painted while the pointer holds no spot.
pub fn labels_of(played: Game, routes: Routes, text_size: F64) -> List<Label> {
  spots.labels_shown(layout_of(played, routes, text_size), none)
}

// The route to one place, with no other chosen.
pub fn route_to(played: Game, team: [Int], goal: Place) -> Routes {
  Routes { pointed: proposal(played, team, goal) }
}

// Each known place is pointed at, with nothing chosen and then with another place chosen.
pub fn routes_in(played: Game) -> List<Routes> {
  known = grid.places.filter(place => played.valley.known.has(place))
  marches = known.map(goal => proposal(played, [0], goal))
  var routes = List<Routes>()
  for index, pointed in marches {
    routes.push(Routes { pointed })
    routes.push(Routes { chosen: marches[(index + marches.size / 3) % marches.size], pointed })
  }

  routes
}

pub fn some_games() -> List<Game> {
  var at_dusk = Game(71), late = saved_game(4 * year_moves)
  at_dusk.march([0], valley_71.larkspur_flat)
  [Game(71), at_dusk, late.replay()]
}
