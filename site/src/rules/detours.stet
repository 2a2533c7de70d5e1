// The cheapest route for a team that has only so much fat.
import ./routes { Step, Toll, breaking_of, cost_of, is_walk, stride_of }
import ./teams

// A team never breaks more trail than its members can spare the fat for.
pub spec fn is_bearable(walk: [Step], purses: [Int]) -> Bool {
  breaking_of(walk) <= teams.spare_between(purses, stride_of(walk))
}

// A walk, with its sums.
data Way { end: Int, steps: List<Step> = [], cost: Int = 0, breaking: Int = 0, stride: Int = 0 }

fn Way.then(self, step: Step) -> Way {
  Way {
    end: step.to,
    steps: @steps + [step],
    cost: @cost + step.cost,
    breaking: @breaking + step.toll.breaking,
    stride: @stride + step.toll.stride,
  }
}

fn Way.makes_needless(self, other: Way) -> Bool {
  @end == other.end
    and @cost <= other.cost
    and @breaking <= other.breaking
    and @stride <= other.stride
}

spec fn Way.is_sound(self, network: [Step], start: Int, purses: [Int]) -> Bool {
  is_walk(@steps, network, start, @end)
    and is_bearable(@steps, purses)
    and @cost == cost_of(@steps)
    and @breaking == breaking_of(@steps)
    and @stride == stride_of(@steps)
}

spec fn Way.is_as_good_as(self, walk: [Step], goal: Int) -> Bool {
  @end == goal
    and @cost <= cost_of(walk)
    and @breaking <= breaking_of(walk)
    and @stride <= stride_of(walk)
}

// Whether there's nothing to gain by taking this step after that way.
spec fn is_settled(way: Way, step: Step, found: [Way], purses: [Int]) -> Bool {
  longer = way.steps + [step]
  step.from != way.end
    or not is_bearable(longer, purses)
    or any other in found { other.is_as_good_as(longer, step.to) }
}

pub fn cheapest_bearable(start: Int, goal: Int, network: [Step], purses: [Int]) -> List<Step>? {
  claim if result is some(walk) {
    is_walk(walk, network, start, goal) and is_bearable(walk, purses)
  }

  claim every walk: List<Step> {
    if is_walk(walk, network, start, goal) and is_bearable(walk, purses) {
      result is some(best) and cost_of(best) <= cost_of(walk)
    }
  }

  found = worthwhile_ways(start, network, purses)
  prove every walk: List<Step> {
    if is_walk(walk, network, start, goal) and is_bearable(walk, purses) {
      any way in found { way.is_as_good_as(walk, goal) }
    }
  } by {
    no_walk_is_better(walk, network, start, goal, purses, found)
  }

  arriving = found.filter(way => way.end == goal)
  cheapest = try arriving.min_by(way => way.cost)
  cheapest.steps
}

// A place may need several ways, since the cheapest can leave the team too thin to go on.
fn worthwhile_ways(start: Int, network: [Step], purses: [Int]) -> List<Way> {
  claim result.has(Way { end: start })
  claim every way in result { way.is_sound(network, start, purses) }
  claim every way in result {
    every step in network { is_settled(way, step, result, purses) }
  }

  var found: List<Way> = [Way { end: start }], done = 0
  while done < found.size {
    // The ways before `done` have been tried with every step. New ones join the end.
    invariant every index in 0..done {
      every step in network { is_settled(found[index], step, found, purses) }
    }

    branch(copy found[done], edit found, network, start, purses)
    done += 1
  }

  found
}

// Adds each way that's one step longer than this one, and worth keeping.
fn branch(way: Way, edit found: List<Way>, network: [Step], start: Int, purses: [Int]) {
  proved require way.is_sound(network, start, purses)
  proved require every other in found { other.is_sound(network, start, purses) }
  claim every other in found { other.is_sound(network, start, purses) }
  claim (old found).is_prefix_of(found)
  claim every step in network { is_settled(way, step, found, purses) }

  for step in network {
    if step.from != way.end { continue }
    longer = way.then(step)
    if not teams.can_bear(Toll { breaking: longer.breaking, stride: longer.stride }, purses) {
      continue
    }

    if not found.any(other => other.makes_needless(longer)) { found.push(longer) }
  }
}

// If there's nothing to gain by a single step, then there's nothing to gain by any walk.
proof fn no_walk_is_better(
  walk: [Step],
  network: [Step],
  start: Int,
  goal: Int,
  purses: [Int],
  found: [Way],
) {
  require found.has(Way { end: start })
  require every way in found { way.is_sound(network, start, purses) }
  require every way in found {
    every step in network { is_settled(way, step, found, purses) }
  }

  claim if is_walk(walk, network, start, goal) and is_bearable(walk, purses) {
    any way in found { way.is_as_good_as(walk, goal) }
  }

  if walk.last() is some(last)
      and is_walk(walk, network, start, goal)
      and is_bearable(walk, purses) {
    shorter = walk[..walk.size - 1]
    no_walk_is_better(shorter, network, start, last.from, purses, found)
    if found.first_where(it => it.is_as_good_as(shorter, last.from)) is some(way) {
      prove is_settled(way, last, found, purses)
      prove is_bearable(way.steps + [last], purses)
    }
  }
}
