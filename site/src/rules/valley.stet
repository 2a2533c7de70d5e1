// The valley as the herd knows it, and what it costs to get about.
import ./bison { Kind }
import ./grid { Place }
import ./land { Ground, Land }
import ./routes { Step }
import ./snowpack { Snowpack }

pub data Valley { land: Land, snow: Snowpack, known: Set<Place> }

pub fn Valley.new(land: Land) -> Valley {
  Valley { land, snow: Snowpack(), known: Set.of(grid.within(4, land.home)) }
}

pub fn Valley.ground(self, place: Place) -> Ground { @land.sites[place].ground }

// What a step or a journey costs in fat. The leader pays `breaking`, and each animal pays `stride`.
pub data Toll { breaking: Size = 0, stride: Size = 0 }

// This is none if the herd can't take the step behind this leader.
pub fn Valley.toll(self, from: Place, to: Place, leader: Kind) -> Toll? {
  claim if not @known.has(to) or @ground(to) == :crag { result is none }
  claim if @known.has(to) and @ground(to) != :crag and leader != :calf { result is not none }

  if not @known.has(to) { return none }
  breaking = try leader.breaking_cost(@snow.depth_between(@land, from, to))
  Toll { breaking, stride: try @ground(to).stride }
}

// How tiring a step is goes by all the fat that the herd would spend on it.
fn Valley.step(self, from: Place, to: Place, leader: Kind, head_count: Size) -> Step? {
  toll = try @toll(from, to, leader)
  Step { from, to, cost: toll.breaking + toll.stride * head_count }
}

// Lists every step that the herd knows it can take, and no others.
fn Valley.network(self, leader: Kind, head_count: Size) -> List<Step> {
  grid.places.flat_map(
    from => grid.neighbors[from].filter_map(to => @step(from, to, leader, head_count))
  )
}

// `path` has each place on the way, including both ends.
pub data Journey { path: List<Place>, toll: Toll }

// The least tiring journey over known ground, if there's any.
pub fn Valley.journey(self, from: Place, to: Place, leader: Kind, head_count: Size) -> Journey? {
  route = try routes.cheapest_from(from, @network(leader, head_count)).get(to)
  var journey = Journey { path: [from], toll: Toll {} }
  for step in route.steps {
    toll = @toll(step.from, step.to, leader) else panic("a route has only steps that can be taken")
    journey.path.push(step.to)
    journey.toll.breaking += toll.breaking
    journey.toll.stride += toll.stride
  }

  journey
}

// Opens a trail along a path, and learns the ground that can be seen from it.
pub fn Valley.tread(edit self, path: [Place], sight: Int) {
  for index, place in path {
    if index > 0 { @snow.open_trail(path[index - 1], place) }
    for seen in grid.within(sight, place) { @known.add(seen) }
  }
}
