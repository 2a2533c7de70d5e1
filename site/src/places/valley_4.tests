// Places in valley 4, where `steps.open_game` and `fixtures.saved_game` are played.
import ../rules/diary { Diary, Move }
import ../rules/grid { Place }

pub const elk_park: Place = 43
pub const creek: Place = 56
pub const old_kettle: Place = 69
pub const crag: Place = 94

// The herd can't see these from home.
pub const mist: Place = 12
pub const hidden_meadow: Place = 99

pub const stay_home = Move.march(0, old_kettle)

// A save in which Boulder has kept the herd at its vent. The winter's last march loses the herd.
pub fn stayed_home(marches: Int) -> Diary {
  Diary { seed: 4, moves: List.filled(marches, stay_home) }
}
