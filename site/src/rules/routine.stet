// Yesterday's two marches, and what it would take to make them again today.
import ./diary { Move }
import ./game { Game }
import ./grid { Place }
import ./quote { Quote }

// Where the herd stops in the morning, and where it sleeps.
pub data Routine { morning: Place, night: Place }

// `moves` are those that led to this game. On any morning but a winter's first, the last two are
// yesterday's, so a save needs nothing more.
pub fn yesterday(game: Game, moves: [Move]) -> Routine? {
  if game.phase != :morning or game.date.day == 1 { return none }
  Routine { morning: try moves[moves.size - 2].goal(), night: try moves[moves.size - 1].goal() }
}

pub data March { team: List<Int>, goal: Place, quote: Quote }

pub data Day { morning: March, dusk: March }

// The herd's gain in fat, night included.
pub fn Day.total(self) -> Int { @morning.quote.total() + @dusk.quote.total() }

pub fn Day.deaths(self) -> List<Text> { @morning.quote.deaths + @dusk.quote.deaths }

// Both marches are tried before either is made, so this is none if either would be refused.
pub fn plan(game: Game, team: [Int], routine: Routine) -> Day? {
  morning = try quoted(game, team, routine.morning)
  var at_dusk = copy game
  at_dusk.march(team, routine.morning) catch _ { return none }

  // The walk may have killed some of the team, or all of it.
  dusk = try quoted(at_dusk, at_dusk.herd.team(team), routine.night)
  Day { morning, dusk }
}

fn quoted(game: Game, team: [Int], goal: Place) -> March? {
  :quoted(quote) = quote.offer(game, team, goal) else return none
  March { team, goal, quote }
}
