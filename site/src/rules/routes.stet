// The cheapest routes through a network of steps. This file knows nothing of snow or ground.

// What a step or a route costs in fat. The leaders share `breaking`, and each animal pays `stride`.
pub data Toll { breaking: Size = 0, stride: Size = 0 }

// `cost` is what the toll comes to for the whole herd.
pub data Step { from: Int, to: Int, cost: Size, toll: Toll = Toll {} }

pub data Route { steps: List<Step> = [], cost: Int = 0 }

// Whether these steps are all in the network, and lead from `start` to `goal`.
pub spec fn is_walk(walk: [Step], network: [Step], start: Int, goal: Int) -> Bool {
  last = walk.last() else return start == goal
  last.to == goal
    and network.has(last)
    and is_walk(walk[..walk.size - 1], network, start, last.from)
}

pub spec fn cost_of(walk: [Step]) -> Int { walk.sum(step => Int(step.cost)) }

pub spec fn breaking_of(walk: [Step]) -> Int { walk.sum(step => Int(step.toll.breaking)) }

pub spec fn stride_of(walk: [Step]) -> Int { walk.sum(step => Int(step.toll.stride)) }

// Whether this step reaches a new place, or reaches one more cheaply.
fn is_shortcut(step: Step, routes: Map<Int, Route>) -> Bool {
  before = routes.get(step.from) else return false
  after = routes.get(step.to) else return true
  before.cost + step.cost < after.cost
}

// Finds the cheapest route to each place that can be reached.
pub fn cheapest_from(start: Int, network: [Step]) -> Map<Int, Route> {
  // Each route can be walked, and costs what it says.
  claim every goal, route in result {
    is_walk(route.steps, network, start, goal) and route.cost == cost_of(route.steps)
  }

  // Wherever there's any way at all, there's a route, and it costs no more.
  claim every goal: Int {
    every walk: List<Step> {
      if is_walk(walk, network, start, goal) {
        result.get(goal) is some(route) and route.cost <= cost_of(walk)
      }
    }
  }

  routes = take_every_shortcut(start, network)
  prove every goal: Int {
    every walk: List<Step> {
      if is_walk(walk, network, start, goal) {
        routes.get(goal) is some(route) and route.cost <= cost_of(walk)
      }
    }
  } by {
    no_walk_is_cheaper(walk, network, start, goal, routes)
  }

  routes
}

// This is Bellman and Ford's method.
fn take_every_shortcut(start: Int, network: [Step]) -> Map<Int, Route> {
  claim are_sound(result, network, start)
  claim every step in network { not is_shortcut(step, result) }

  var routes = Map<Int, Route>()
  routes[start] = Route {}
  while network.any(step => is_shortcut(step, routes)) {
    invariant are_sound(routes, network, start)

    for step in network {
      invariant are_sound(routes, network, start)

      if is_shortcut(step, routes) and routes.get(step.from) is some(before) {
        routes[step.to] = Route { steps: before.steps + [step], cost: before.cost + step.cost }
      }
    }
  }

  routes
}

spec fn are_sound(routes: Map<Int, Route>, network: [Step], start: Int) -> Bool {
  routes.get(start)?.cost == 0 and every goal, route in routes {
    is_walk(route.steps, network, start, goal)
      and 0 <= route.cost
      and route.cost == cost_of(route.steps)
  }
}

// If no single step is a shortcut, then no walk is.
proof fn no_walk_is_cheaper(
  walk: [Step],
  network: [Step],
  start: Int,
  goal: Int,
  routes: Map<Int, Route>,
) {
  require routes.get(start)?.cost == 0
  require every step in network { not is_shortcut(step, routes) }
  claim if is_walk(walk, network, start, goal) {
    routes.get(goal) is some(route) and route.cost <= cost_of(walk)
  }

  if walk.last() is some(last) {
    no_walk_is_cheaper(walk[..walk.size - 1], network, start, last.from, routes)
  }
}

pub proof fn walk_keeps_to_network(walk: [Step], network: [Step], start: Int, goal: Int) {
  require is_walk(walk, network, start, goal)
  claim every step in walk { network.has(step) }

  if walk.last() is some(last) {
    walk_keeps_to_network(walk[..walk.size - 1], network, start, last.from)
  }
}
