// A march is made at once, and then played back as a few scenes.
import ../rules/game { Game }
import ../rules/grid { Place }
import ../rules/pasture { Pasture }
import ../rules/valley { Valley }
import ../rules/weather { Weather }
import ./animals { Actor, Pose }

pub type Hour = day | dusk | night

// The herd walks `path` in the time `length`, or stands still if that has just one place.
pub data Scene {
  valley: Valley,
  pasture: Pasture,
  cast: List<Actor>,
  path: List<Place>,
  pose: Pose,
  hour: Hour,
  weather: Weather,
  is_spring: Bool,
  length: Duration = 0s,
}

// Each known meadow that isn't bare, with the grass that it has left.
pub fn Scene.meadows(self) -> List<(Place, Int)> {
  known = grid.places.filter(place => @valley.known.has(place) and @valley.ground(place) == :meadow)
  known.map(place => (place, Int(@pasture.grass_at(place)))).filter(((_, grass)) => grass > 0)
}

// Each known meadow and vent, with its name.
pub fn Scene.named_places(self) -> List<(Place, Text)> {
  known = grid.places.filter(place => @valley.known.has(place))
  known.filter_map(place => (place, try @valley.land.sites[place].name))
}

fn cast_of(game: Game, team: [Int]) -> List<Actor> {
  var cast = List<Actor>()
  for number, animal in game.herd.animals {
    if not animal.is_alive() { continue }
    slot = cast.size

    // The team walks in front, so a follower is also behind the members that are listed after it.
    rank = team.find(number) else (slot + team.count(member => member > number))
    cast.push(Actor { kind: animal.kind(), slot, rank, is_leader: team.has(number) })
  }

  if game.phase == :spring {
    for _ in 0..game.herd.calves_due() {
      cast.push(Actor { kind: :calf, slot: cast.size, rank: cast.size })
    }
  }

  cast
}

// The scene in which the game waits for the player.
pub fn at_rest(game: Game, team: [Int]) -> Scene {
  is_dusk = game.phase == :dusk
  is_spring = game.is_spring()
  is_feeding = is_spring or (is_dusk and game.valley.snow.swept.has(game.place))
  Scene {
    valley: game.valley,
    pasture: game.pasture,
    cast: cast_of(game, team),
    path: [game.place],
    pose: if is_feeding { :grazing } else { :standing },
    hour: if is_dusk { :dusk } else if game.phase == :lost { :night } else { :day },
    weather: if is_dusk { game.tonight() } else { :calm },
    is_spring,
  }
}

// The walk, if there's any, and then the night, if the march was made at dusk.
pub fn of_march(before: Game, team: [Int], path: [Place]) -> List<Scene> {
  var scenes = List<Scene>(), scene = at_rest(before, team)
  if path.size > 1 {
    scenes.push(Scene { ..scene, path, pose: :standing, length: 500ms + 250ms * min(path.size, 8) })
  }

  if before.phase != :dusk { return scenes }

  scene.valley.tread(path, before.herd.sight(team))
  length = if scene.weather == :storm { 2600ms } else { 1400ms }
  scenes + [Scene { ..scene, path: path[path.size - 1..], pose: :lying, hour: :night, length }]
}
