// Yesterday's two marches, and what it would take to make them again today.
import ./diary { Move }
import ./game { Game }
import ./grid { Place }
import ./quote { Quote }
import ./weather { winter_days }

// Where the herd stops in the morning, and where it sleeps.
pub data Routine { morning: Place, night: Place }

// `moves` are those that led to this game. On any morning but a winter's first, the last two are
// yesterday's, so a save needs nothing more.
pub fn yesterday(game: Game, moves: [Move]) -> Routine? {
  claim if game.phase != :morning or game.date.day == 1 { result is none }

  if game.phase != :morning or game.date.day == 1 { return none }
  Routine { morning: try moves[moves.size - 2].goal(), night: try moves[moves.size - 1].goal() }
}

pub data March { team: List<Int>, goal: Place, quote: Quote }

pub data Day { morning: March, dusk: March }

// The herd's gain in fat, night included.
pub fn Day.total(self) -> Int { @morning.quote.total() + @dusk.quote.total() }

pub fn Day.deaths(self) -> List<Text> { @morning.quote.deaths + @dusk.quote.deaths }

// The game after the player has made both marches by hand, for claims to compare with.
fn by_hand(game: Game, team: [Int], routine: Routine) -> Game? {
  // From a morning, they never leave the herd at dusk, or take a second day.
  claim if game.phase == :morning and result is some(played) {
    played.place == routine.night
      and played.phase is :morning | :spring | :lost
      and played.date.day == min(game.date.day + 1, winter_days)
  }

  at_dusk = try quote.marched(game, team, routine.morning)
  quote.marched(at_dusk, at_dusk.herd.team(team), routine.night)
}

// The game after the two moves that are saved for a day, as a press or a reload makes them.
fn as_saved(game: Game, day: Day) -> Game? { replayed(try replayed(game, day.morning), day.dusk) }

fn replayed(game: Game, march: March) -> Game? {
  claim identical(result, quote.marched(game, march.team, march.goal))

  var played = copy game
  diary.move_for(march.team, march.goal).make(edit played) catch _ { return none }
  played
}

spec fn names_the_dead(names: [Text], before: Game, after: Game) -> Bool {
  before.herd.animals.size == after.herd.animals.size and every number, was in before.herd.animals {
    animal = after.herd.animals[number]
    animal.name == was.name
      and (was.fat.amount == 0 or animal.fat.amount > 0 or names.has(was.name))
  }
}

// Both marches are tried before either is made, so this is none if either would be refused.
pub fn plan(game: Game, team: [Int], routine: Routine) -> Day? {
  claim (result is none) == (by_hand(game, team, routine) is none)

  // Neither of a plan's moves is refused, and they leave just the game that's made by hand.
  claim if result is some(day) { identical(as_saved(game, day), by_hand(game, team, routine)) }

  // The figure is the herd's change in fat, and every death is named beforehand.
  claim if result is some(day) and by_hand(game, team, routine) is some(played) {
    day.total() == played.herd.wealth() - game.herd.wealth()
  }

  claim if result is some(day) and by_hand(game, team, routine) is some(played) {
    names_the_dead(day.deaths(), game, played)
  }

  morning = try quoted(game, team, routine.morning)
  var at_dusk = copy game
  at_dusk.march(team, routine.morning) catch _ { return none }
  prove identical(quote.marched(game, team, routine.morning), some(at_dusk))

  // The walk may have killed some of the team, or all of it.
  dusk = try quoted(at_dusk, at_dusk.herd.team(team), routine.night)
  Day { morning, dusk }
}

fn quoted(game: Game, team: [Int], goal: Place) -> March? {
  claim (result is none) == (quote.marched(game, team, goal) is none)
  claim if result is some(march) { march.team == team and march.goal == goal }
  claim if result is some(march) and quote.marched(game, team, goal) is some(played) {
    march.quote.total() == played.herd.wealth() - game.herd.wealth()
  }

  claim if result is some(march) and quote.marched(game, team, goal) is some(played) {
    names_the_dead(march.quote.deaths, game, played)
  }

  :quoted(quote) = quote.offer(game, team, goal) else return none
  March { team, goal, quote }
}
