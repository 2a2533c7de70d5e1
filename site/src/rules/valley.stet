// The valley as the herd knows it, and what it costs to get about.
import ./bison { Kind }
import ./detours
import ./grid { Place }
import ./land { Ground, Land }
import ./routes { Step, Toll }
import ./snowpack { Link, Snowpack }
import ./teams

pub data Valley { land: Land, snow: Snowpack, known: Set<Place> }

pub fn Valley.new(land: Land) -> Valley {
  Valley { land, snow: Snowpack(), known: Set.of(grid.within(4, land.home)) }
}

pub fn Valley.ground(self, place: Place) -> Ground { @land.sites[place].ground }

// This is none if the herd can't take the step behind these kinds of leader.
pub fn Valley.toll(self, from: Place, to: Place, leaders: [Kind]) -> Toll? {
  claim if not @known.has(to) or @ground(to) == :crag { result is none }
  claim if @known.has(to) and @ground(to) != :crag and not leaders.has(:calf) { result is not none }

  // An open trail costs the leaders nothing extra, and snow always costs them something.
  claim if result is some(toll) and not leaders.is_empty() {
    (toll.breaking > 0) == (@snow.depth_between(@land, from, to) > 0)
  }

  if not @known.has(to) { return none }
  breaking = try teams.price(leaders, @snow.depth_between(@land, from, to))
  Toll { breaking, stride: try @ground(to).stride }
}

// How tiring a step is goes by all the fat that the herd would spend on it.
fn Valley.step(self, from: Place, to: Place, leaders: [Kind], head_count: Size) -> Step? {
  toll = try @toll(from, to, leaders)
  Step { from, to, cost: toll.breaking + toll.stride * head_count, toll }
}

spec fn Valley.allows(self, step: Step, leaders: [Kind], head_count: Size) -> Bool {
  from = Place.of(step.from) else return false
  to = Place.of(step.to) else return false
  grid.neighbors[from].has(to) and @step(from, to, leaders, head_count) == step
}

// Lists every step that the herd knows it can take, and no others.
pub fn Valley.network(self, leaders: [Kind], head_count: Size) -> List<Step> {
  claim every step: Step { result.has(step) == @allows(step, leaders, head_count) }

  var steps = List<Step>()
  for from in 0..grid.place_count {
    for index, to in grid.neighbors[from] {
      invariant every step: Step {
        is_done = step.from < from
          or (step.from == from and grid.neighbors[from][..index].any(it => it == step.to))
        steps.has(step) == (is_done and @allows(step, leaders, head_count))
      }

      if @step(from, to, leaders, head_count) is some(step) { steps.push(step) }
    }
  }

  steps
}

// `path` has each place on the way, including both ends.
pub data Journey { path: List<Place>, toll: Toll }

pub spec fn Journey.effort(self, head_count: Size) -> Int {
  @toll.breaking + @toll.stride * head_count
}

// Whether the journey takes these steps, and each part of its toll is the sum of theirs.
spec fn Journey.follows(self, from: Place, walk: [Step]) -> Bool {
  @path.size == walk.size + 1
    and @path[0] == from
    and @toll.breaking == routes.breaking_of(walk)
    and @toll.stride == routes.stride_of(walk)
    and every index in 0..walk.size { @path[index + 1] == walk[index].to }
}

// The least tiring journey over known ground, if there's any.
pub fn Valley.journey(self, from: Place, to: Place, leaders: [Kind], head_count: Size) -> Journey? {
  spec allowed = @network(leaders, head_count)

  // The journey can be walked, and its toll is what its steps add up to.
  claim if result is some(found) {
    any walk: List<Step> {
      routes.is_walk(walk, allowed, from, to)
        and found.follows(from, walk)
        and found.effort(head_count) == routes.cost_of(walk)
    }
  }

  // If there's any way at all, there's a journey, and it's no more tiring.
  claim every walk: List<Step> {
    if routes.is_walk(walk, allowed, from, to) {
      result is some(found) and found.effort(head_count) <= routes.cost_of(walk)
    }
  }

  claim if from == to { result is some(found) and found.toll.breaking == 0 }

  prove if from == to { routes.is_walk([], allowed, from, to) }
  route = try routes.cheapest_from(from, @network(leaders, head_count)).get(to)
  proof routes.walk_keeps_to_network(route.steps, allowed, from, to)
  @follow(route.steps, from, leaders, head_count)
}

// The least tiring journey of those that a team with these purses can bear, if there's any.
pub fn Valley.bearable_journey(
  self,
  from: Place,
  to: Place,
  leaders: [Kind],
  purses: [Int],
  head_count: Size,
) -> Journey? {
  spec allowed = @network(leaders, head_count)
  claim if result is some(found) {
    any walk: List<Step> {
      routes.is_walk(walk, allowed, from, to)
        and detours.is_bearable(walk, purses)
        and found.follows(from, walk)
        and found.effort(head_count) == routes.cost_of(walk)
    }
  }

  claim every walk: List<Step> {
    if routes.is_walk(walk, allowed, from, to) and detours.is_bearable(walk, purses) {
      result is some(found) and found.effort(head_count) <= routes.cost_of(walk)
    }
  }

  claim if from == to { result is not none }

  // The two searches settle ties differently, and saved games depend on this one's choices.
  best = try @journey(from, to, leaders, head_count)
  if teams.can_bear(best.toll, purses) { return best }

  // The search adds up the purses at every step, so it's spared those of the followers.
  members = purses.filter(fat => fat > 0)
  detour = try detours.cheapest_bearable(from, to, @network(leaders, head_count), members)
  proof routes.walk_keeps_to_network(detour, allowed, from, to)
  @follow(detour, from, leaders, head_count)
}

fn Valley.follow(self, walk: [Step], from: Place, leaders: [Kind], head_count: Size) -> Journey {
  proved require every step in walk { @allows(step, leaders, head_count) }
  claim result.follows(from, walk) and result.effort(head_count) == routes.cost_of(walk)

  var journey = Journey { path: [from], toll: Toll {} }
  for step in walk {
    toll = step.toll
    prove step.cost == toll.breaking + toll.stride * head_count
    journey.path.push(step.to)
    journey.toll.breaking += toll.breaking
    journey.toll.stride += toll.stride
  }

  journey
}

pub spec fn takes_step(path: [Place], step: Link) -> Bool {
  any index in 1..path.size { snowpack.link(path[index - 1], path[index]) == step }
}

// Opens a trail along a path, and learns the ground that can be seen from it.
pub fn Valley.tread(edit self, path: [Place], sight: Int) {
  claim @snow.storms == old @snow.storms and identical(@snow.swept, old @snow.swept)
  claim every step: Link {
    @snow.trails.get(step)
      == if takes_step(path, step) { some(0) } else { (old @snow.trails).get(step) }
  }

  for index, place in path {
    if index > 0 { @snow.open_trail(path[index - 1], place) }
    for seen in grid.within(sight, place) { @known.add(seen) }
  }
}
