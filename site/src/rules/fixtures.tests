// A small, plain world, in which a test's sums can be done by hand, and a real save.
import json
import ./diary { Diary }
import ./fat { Date }
import ./game { Game }
import ./grid
import ./herd { Herd }
import ./land { Land, Site }

// Snow lies two feet deep. The top row begins with a vent, open snow, a meadow and pines, and under
// the vent is a crag.
pub fn plain_land() -> Land {
  var sites = List.filled(grid.place_count, Site {})
  sites[0] = Site { ground: :vent, snow: 0, grass: 4 }
  sites[2] = Site { ground: :meadow, grass: 50 }
  sites[3] = Site { ground: :pines, snow: 1 }
  sites[13] = Site { ground: :crag }
  Land { sites, home: 0 }
}

// The founders have 120, 100, 80, 100, 90 and 60 fat.
pub fn plain_game() -> Game { game.start(1, plain_land(), herd.founders()) }

// The founders, thinned down to this much fat.
pub fn founders_with(amounts: [Int]) -> Herd {
  var thinned = herd.founders()
  for number, edit animal in thinned.animals {
    animal.fat.spend(animal.fat.amount - amounts[number], :cold, Date { winter: 1, day: 0 })
  }

  thinned
}

pub fn fat_of(played: Game) -> List<Int> { played.herd.animals.map(animal => animal.fat.amount) }

// This stands for the saves in players' browsers, so don't write it again when the rules change.
const whole_game: Str = embed "samples/whole_game.json"

// A winter has two marches on each of its sixteen days, and the summer is one more move.
pub const winter_moves = 32
pub const year_moves = winter_moves + 1

// The first moves of a game that was saved in valley 4.
pub fn saved_game(length: Int) -> Diary {
  var saved = json.decode<Diary>(whole_game)
  saved.moves.truncate(length)
  saved
}
