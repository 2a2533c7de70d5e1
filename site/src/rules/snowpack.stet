// The snow that has fallen this winter, and what the herd has cleared of it.
import ./grid { Place }
import ./land { Land }
import ./weather { Weather }

// One step of a trail, between two neighbors. It serves both ways, so the lower number is first.
pub type Link = (Place, Place)

pub fn link(a: Place, b: Place) -> Link {
  claim result.0 == min(a, b) and result.1 == max(a, b)

  if a < b { (a, b) } else { (b, a) }
}

// `trails` has each step that's been opened, with the feet of snow that have since drifted into it.
pub type Snowpack {
  pub readonly storms: Int,
  pub readonly trails: Map<Link, Int>,
  pub readonly swept: Set<Place>,
}
  claim @storms >= 0

pub fn Snowpack.new() -> Snowpack { Snowpack { storms: 0, trails: Map(), swept: Set() } }

// The feet of untouched snow. Each storm adds a foot, of which the pines catch half.
pub fn Snowpack.depth(self, land: Land, place: Place) -> Int {
  site = land.sites[place]
  match site.ground {
    :vent | :creek => 0
    :pines => site.snow + @storms / 2
    else => site.snow + @storms
  }
}

// The feet of snow that lie on the grass.
pub fn Snowpack.cover(self, land: Land, place: Place) -> Int {
  if @swept.has(place) { 0 } else { @depth(land, place) }
}

// The feet of snow in the way of a step.
pub fn Snowpack.depth_between(self, land: Land, a: Place, b: Place) -> Int {
  @trails.get(link(a, b)) else @unbroken_depth(land, link(a, b))
}

fn Snowpack.unbroken_depth(self, land: Land, step: Link) -> Int {
  (@depth(land, step.0) + @depth(land, step.1) + 1) / 2
}

pub fn Snowpack.open_trail(edit self, a: Place, b: Place) {
  claim every land: Land {
    @depth_between(land, a, b) == 0 and @depth_between(land, b, a) == 0
  }

  // Nothing else is cleared, or filled in.
  claim every other: Link {
    other == link(a, b) or @trails.get(other) == (old @trails).get(other)
  }

  claim @storms == old @storms and identical(@swept, old @swept)

  @trails[link(a, b)] = 0
}

pub fn Snowpack.sweep(edit self, place: Place) { @swept.add(place) }

// The feet of snow in a trail after a night, if it had `drift` before. It's none if there's no
// trail.
pub spec fn Snowpack.drift_after(
  self,
  night: Weather,
  land: Land,
  step: Link,
  drift: Int?,
) -> Int? {
  feet = try drift
  is_sheltered = land.sites[step.0].ground == :pines or land.sites[step.1].ground == :pines
  match night {
    :storm => none
    :wind if not is_sheltered => if feet + 1 < @unbroken_depth(land, step) {
      feet + 1
    } else {
      none
    }
    else => feet
  }
}

pub fn Snowpack.pass_night(edit self, land: Land, night: Weather) {
  claim if night is :calm | :frost { identical(self, old self) }
  claim if night == :storm { @trails.size == 0 and @swept.size == 0 }

  // Only a storm buries a swept meadow, or deepens the snow.
  claim night == :storm or identical(@swept, old @swept)
  claim @storms == old @storms + (if night == :storm { 1 } else { 0 })

  claim every step: Link {
    @trails.get(step) == (old self).drift_after(night, land, step, (old @trails).get(step))
  }

  // No night opens a trail, or makes one easier.
  claim every step, drift in @trails { (old @trails).get(step) is some(before) and before <= drift }

  match night {
    :calm | :frost => {}
    :wind => @trails = @drifted_trails(land)
    :storm => self = Snowpack { storms: @storms + 1, trails: Map(), swept: Set() }
  }
}

// Wind blows a foot of snow into each trail that no pines shelter. A trail that's full is gone.
fn Snowpack.drifted_trails(self, land: Land) -> Map<Link, Int> {
  claim every step: Link {
    result.get(step) == @drift_after(:wind, land, step, @trails.get(step))
  }

  var drifted = Map<Link, Int>()
  for step, drift in @trails {
    if land.sites[step.0].ground == :pines or land.sites[step.1].ground == :pines {
      drifted[step] = drift
    } else if drift + 1 < @unbroken_depth(land, step) {
      drifted[step] = drift + 1
    }
  }

  drifted
}
