// A simple player, which looks one day ahead. It shows that the game can be won, and isn't a gift.
import ./diary { Diary, Move }
import ./game { Game }
import ./grid { Place }
import ./quote

// The animal with the most fat takes the lead.
pub fn fattest(played: Game) -> Int {
  animals = played.herd.animals
  List.filled_by(animals.size, number => number).max_by(number => animals[number].fat.amount) else 0
}

fn gain(played: Game, goal: Place) -> Int {
  :quoted(found) = quote.offer(played, [fattest(played)], goal) else return -9999
  found.total() - 100 * found.deaths.size
}

// Once a meadow is eaten out, a vent is worth more than one night's warmth.
fn best_bed(played: Game) -> Place {
  sites = played.valley.land.sites
  vents = grid.places.filter(place => sites[place].ground == :vent)
  groves = grid.within(1, played.place).filter(place => sites[place].ground == :pines)
  head_count = played.herd.head_count()
  bonus = if played.pasture.grass_at(played.place) < 8 * head_count { 8 * head_count } else { 0 }
  beds = vents + groves + [played.place]
  beds.max_by(bed => gain(played, bed) + (if vents.has(bed) { bonus } else { 0 })) else played.place
}

fn gain_by_dawn(played: Game, meadow: Place) -> Int {
  var trial = copy played
  trial.march([fattest(played)], meadow) catch _ { return -9999 }
  gain(played, meadow) + gain(trial, best_bed(trial))
}

pub fn choose_goal(played: Game) -> Place {
  if played.phase == :dusk { return best_bed(played) }
  known = grid.places.filter(
    place => played.valley.known.has(place) and played.valley.land.sites[place].ground != :crag
  )
  meadows = known.filter(place => played.pasture.grass_at(place) >= 8 * played.herd.head_count())
  frontier = known.filter(
    place => grid.neighbors[place].count(next => not played.valley.known.has(next)) >= 2
  )
  goal = meadows.max_by(meadow => gain_by_dawn(played, meadow))
    else frontier.min_by(place => grid.distance(place, played.place))
    else played.place

  // A new trail may pay for itself tomorrow, but some days are too dear to go out at all.
  is_too_dear = gain_by_dawn(played, goal) < -20 * played.herd.head_count()
  if is_too_dear { played.place } else { goal }
}

pub fn play_out(seed: Int, choose: fn(Game) -> Place) -> Game {
  var played = Game(seed)
  while played.phase is not (:finished | :lost) {
    if played.phase == :spring {
      played.pass_summer()
    } else {
      played.march([fattest(played)], choose(played))
    }
  }

  played
}

// The first moves of this player's game.
pub fn diary_of(seed: Int, length: Int) -> Diary {
  var played = Game(seed), moves = List<Move>()
  for _ in 0..length {
    move: Move = if played.phase == :spring {
      :summer
    } else {
      :march(fattest(played), choose_goal(played))
    }

    move.make(edit played)
    moves.push(move)
  }

  Diary { seed, moves }
}
