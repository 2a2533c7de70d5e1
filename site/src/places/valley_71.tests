// Places in valley 71, where a new player starts.
import ../rules/diary { Diary }
import ../rules/grid { Place }
import ../rules/land

pub const coyote_bench: Place = 5
pub const pines: Place = 17
pub const larkspur_flat: Place = 46
pub const old_kettle: Place = 58
pub const east_of_home: Place = 59
pub const elk_park: Place = 84

pub const first_morning = Diary { seed: 71 }
pub const second_morning = Diary { seed: 71, moves: [:march(0, elk_park), :march(0, old_kettle)] }

pub fn place(name: Str) -> Place {
  sites = land.generate(71).sites
  grid.places.first_where(it => sites[it].name == name) else panic("valley 71 has no such place")
}
