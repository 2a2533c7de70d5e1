// A whole game: five winters, with a morning's march and an evening's on each day.
import ./detours
import ./fat { Date, Reason }
import ./grid { Place }
import ./herd { Herd, fat_per_calf }
import ./land { Land }
import ./pasture { Pasture }
import ./routes { Step, Toll }
import ./snowpack { Link, Snowpack }
import ./teams
import ./valley { Journey, Valley }
import ./weather { Weather, winter_days }

pub const winters = 5

pub type Phase = morning | dusk | spring | finished | lost

pub type Refusal = out_of_season | no_leader | no_route | leader_too_thin(cost: Int) | team_too_thin

// How one winter went.
pub data Year { survivors: Int, deaths: Int, fat_left: Int, calves: Int }

pub type Game {
  pub readonly seed: Int,
  pub readonly valley: Valley,
  pub readonly pasture: Pasture,
  pub readonly herd: Herd,
  pub readonly place: Place,
  pub readonly date: Date,
  pub readonly phase: Phase,
  pub readonly nights: List<Weather>,
  pub readonly years: List<Year>,
}
  claim @nights.size == winter_days and 1 <= @date.day <= winter_days
  // No move loses an animal or a line of its ledger, or brings back the dead.
  claim every method { @herd.continues(old @herd) }
  // The land never changes, and the herd forgets none of it.
  claim every method { identical(@valley.land, old @valley.land) }
  claim every method {
    every place in old @valley.known { @valley.known.has(place) }
  }
  // Eaten grass stays gone until spring, and that's the only time when any is born or ages.
  claim every method except [pass_summer] {
    every place: Place { @pasture.grass_at(place) <= old @pasture.grass_at(place) }
  }
  claim every method except [pass_summer] {
    @herd.animals.size == old @herd.animals.size
      and @herd.carried_over == old @herd.carried_over
      and every number, was in old @herd.animals { @herd.animals[number].age == was.age }
  }

pub fn Game.new(seed: Int) -> Game { start(seed, land.generate(seed), herd.founders()) }

pub fn start(seed: Int, land: Land, herd: Herd) -> Game {
  Game {
    seed,
    valley: Valley(land),
    pasture: Pasture(land),
    herd,
    place: land.home,
    date: Date { winter: 1, day: 1 },
    phase: :morning,
    nights: weather.forecast(seed, 1),
    years: [],
  }
}

pub fn Game.is_winter(self) -> Bool { @phase is :morning | :dusk }

pub fn Game.is_spring(self) -> Bool { @phase is :spring | :finished }

pub fn Game.tonight(self) -> Weather { @nights[@date.day - 1] }

// A march needs winter, a team, and a known way that the team can bear.
pub spec fn Game.allows(self, team: [Int], goal: Place) -> Bool {
  if @phase is not (:morning | :dusk) or not @herd.is_team(team) { return false }
  any walk: List<Step> { @can_lead(team, walk, goal) }
}

spec fn Game.can_lead(self, team: [Int], walk: [Step], goal: Place) -> Bool {
  routes.is_walk(walk, @valley.network(@herd.kinds_in(team), @herd.head_count()), @place, goal)
    and detours.is_bearable(walk, @herd.purses(team))
}

// The way that the herd would go behind this team, which has to be able to spare the cost.
pub fn Game.plan(self, team: [Int], goal: Place) -> Journey {
  claim succeeds == @allows(team, goal)
  claim if succeeds {
    @valley.bearable_journey(
      @place,
      goal,
      @herd.kinds_in(team),
      @herd.purses(team),
      @herd.head_count(),
    ) == result
      and result.toll.breaking <= teams.spare_between(@herd.purses(team), result.toll.stride)
  }

  // No way that it can lead is less tiring.
  claim if succeeds {
    every walk: List<Step> {
      if @can_lead(team, walk, goal) { result.effort(@herd.head_count()) <= routes.cost_of(walk) }
    }
  }

  // The dead never lead, and the living are never stuck, since they can always stay where they are.
  claim fails or every number in team {
    @herd.animals.get(number) is some(named) and named.fat.amount > 0
  }

  claim if @herd.is_team(team) and goal == @place and @phase is :morning | :dusk { succeeds }

  if not @is_winter() { fail Refusal.out_of_season }
  if not @herd.is_team(team) { fail Refusal.no_leader }
  kinds = @herd.kinds_in(team)
  way = @valley.bearable_journey(@place, goal, kinds, @herd.purses(team), @herd.head_count())
  if way is some(journey) { return journey }

  // The way that's easiest on a leader is the one that it would take with no herd behind it.
  easiest = @valley.journey(@place, goal, kinds, 1) else fail Refusal.no_route
  if team.size > 1 { fail Refusal.team_too_thin }
  fail Refusal.leader_too_thin(easiest.toll.breaking + easiest.toll.stride)
}

// The price beside an animal in the roster, which is what it pays if it leads alone. It's none if
// the march would be refused. Each leader may go by a different route.
pub fn Game.breaking_cost(self, leader: Int, goal: Place) -> Int? {
  claim if @plan([leader], goal) returns journey { result == journey.toll.breaking }
  claim @allows([leader], goal) or result is none

  planned = @plan([leader], goal) catch _ { return none }
  planned.toll.breaking
}

// What one animal owes for a march under one reason, given its share of the breaking. Each cost
// comes out of what the last one left.
spec fn Game.owed(self, number: Int, reason: Reason, share: Int, goal: Place, toll: Toll) -> Int {
  animal = @herd.animals.get(number) else return 0
  walking = min(toll.stride, animal.fat.amount - share)
  left = animal.fat.amount - share - walking
  match reason {
    :breaking => share
    :walking => walking
    :sweeping if @phase == :morning => min(@valley.snow.cover(@valley.land, goal), max(left - 1, 0))
    :cold if @phase == :dusk => min(@nights[@date.day - 1].cold(@valley.ground(goal)), left)
    else => 0
  }
}

// What each animal pays of the breaking, when the team takes a route with this toll.
pub fn Game.shares(self, team: [Int], toll: Toll) -> List<Int> {
  // Only members pay, and their shares add up to the cost.
  claim result.size == @herd.animals.size and result.sum() == toll.breaking
  claim every number, share in result { share == 0 or (share > 0 and team.has(number)) }
  claim teams.fattest_paid(result, @herd.purses(team))

  teams.shares(toll, @herd.purses(team))
}

// Takes the herd to `goal`, which may be where it stands. In the morning it grazes there, and at
// dusk it sleeps there.
pub fn Game.march(edit self, team: [Int], goal: Place) -> ignorable Journey {
  claim succeeds == old @allows(team, goal)
  claim if fails { identical(self, old self) }

  claim if succeeds { @place == goal and result == old @plan(team, goal) }

  // No fat comes from nowhere: the herd gains no more than the grass that's gone from where it is.
  claim @herd.wealth() + @pasture.grass_at(goal) <= old @herd.wealth() + old @pasture.grass_at(goal)

  // Each animal pays just what it owes, and eats only in the morning. Nobody pays to sweep grass
  // that's left buried.
  claim if succeeds {
    shares = (old self).shares(team, result.toll)
    every number, was in old @herd.animals {
      every reason: Reason {
        paid = was.fat.listed(reason) - @herd.animals[number].fat.listed(reason)
        match reason {
          :grazing if old @phase == :morning => 0 <= -paid <= was.kind().appetite
          :sweeping if not @valley.snow.swept.has(goal) => paid == 0
          else => paid == (old self).owed(number, reason, shares[number], goal, result.toll)
        }
      }
    }
  }

  // None that pays for breaking dies of that and the walk, so it lives through a morning's march.
  claim every number, was in old @herd.animals {
    fat = @herd.animals[number].fat
    breaking = was.fat.listed(:breaking) - fat.listed(:breaking)
    walking = was.fat.listed(:walking) - fat.listed(:walking)
    breaking == 0
      or (was.fat.amount > breaking + walking and (fat.amount > 0 or old @phase == :dusk))
  }

  // All the grass that goes is eaten.
  claim @herd.grazed() + @pasture.grass_at(goal) == old @herd.grazed() + old @pasture.grass_at(goal)

  // Grass goes only from where the herd stops in the morning.
  claim every place: Place {
    (place == goal and old @phase == :morning)
      or @pasture.grass_at(place) == old @pasture.grass_at(place)
  }

  // In the morning, grass that's worth it is swept, and none goes hungry beside swept grass.
  claim if succeeds and old @phase == :morning and old @is_worth_grazing(goal) {
    @valley.snow.swept.has(goal)
  }

  claim if succeeds and old @phase == :morning and @valley.snow.swept.has(goal) {
    @pasture.grass_at(goal) == 0 or @herd.has_eaten_its_fill(old @herd)
  }

  // The steps that were walked are opened, and no others. At dusk, the night's weather follows.
  spec weather_after = if old @phase == :dusk { old @nights[@date.day - 1] } else { Weather.calm }
  claim if succeeds {
    every step: Link {
      snow = old @valley.snow
      trodden = if valley.takes_step(result.path, step) { some(0) } else { snow.trails.get(step) }
      @valley.snow.trails.get(step) == snow.drift_after(weather_after, @valley.land, step, trodden)
    }
  }

  // A swept meadow stays swept until a storm.
  claim if succeeds {
    every place in old @valley.snow.swept {
      @valley.snow.swept.has(place) == (weather_after != :storm)
    }
  }

  // Nothing is swept but where the herd stops in the morning.
  claim every place in @valley.snow.swept {
    (old @valley.snow.swept).has(place) or (place == goal and old @phase == :morning)
  }

  // The forecast holds, and each of its storms falls once.
  claim identical(@nights, old @nights)
  claim if succeeds {
    @valley.snow.storms == old @valley.snow.storms + (if weather_after == :storm { 1 } else { 0 })
  }

  // Each march takes half a day, and the game is lost just when the last animal dies.
  claim if succeeds {
    is_new_day = old @phase == :dusk and old @date.day < winter_days
    next: Phase = if old @phase == :morning {
      :dusk
    } else if is_new_day {
      :morning
    } else {
      :spring
    }

    @date.winter == old @date.winter
      and @date.day == old @date.day + (if is_new_day { 1 } else { 0 })
      and @phase == if any animal in @herd.animals { animal.fat.amount > 0 } { next } else { :lost }
  }

  journey = @plan(team, goal)
  @walk(journey, @shares(team, journey.toll), @herd.sight(team))
  @place = goal
  if @phase == :morning { @feed() } else { @sleep() }
  if @herd.head_count() == 0 { @phase = :lost }
  journey
}

fn Game.walk(edit self, journey: Journey, shares: [Int], sight: Int) {
  claim identical(self, Game { ..old self, herd: @herd, valley: @valley })
  claim @herd.head_count() <= old @herd.head_count()
  claim @herd.grazed() == old @herd.grazed()
  claim @valley.snow.storms == old @valley.snow.storms
  claim identical(@valley.snow.swept, old @valley.snow.swept)
  claim every step: Link {
    is_walked = valley.takes_step(journey.path, step)
    @valley.snow.trails.get(step)
      == if is_walked { some(0) } else { (old @valley.snow.trails).get(step) }
  }

  claim every number, was in old @herd.animals {
    fat = @herd.animals[number].fat
    breaking = min(shares[number], was.fat.amount)
    walking = min(journey.toll.stride, was.fat.amount - breaking)
    fat.amount == was.fat.amount - breaking - walking and every reason: Reason {
      was.fat.listed(reason) - fat.listed(reason) == match reason {
        :breaking => breaking
        :walking => walking
        else => 0
      }
    }
  }

  @valley.tread(journey.path, sight)
  @herd.pay_for_breaking(shares, @date)
  @herd.charge_each(journey.toll.stride, :walking, @date)
}

// The herd leaves grass buried if it would cost as much to sweep as it would give.
pub fn Game.is_worth_grazing(self, place: Place) -> Bool {
  @pasture.grass_at(place) > @valley.snow.cover(@valley.land, place) * @herd.head_count()
}

fn Game.feed(edit self) {
  claim @herd.grazed() + @pasture.grass_at(old @place)
    == old @herd.grazed() + old @pasture.grass_at(@place)
  claim @herd.wealth() + @pasture.grass_at(old @place)
    <= old @herd.wealth() + old @pasture.grass_at(@place)
  claim if @valley.snow.swept.has(@place) and @pasture.grass_at(@place) > 0 {
    @herd.has_eaten_its_fill(old @herd)
  }

  claim identical(@herd, old @herd) or @valley.snow.swept.has(old @place)
  claim every number, was in old @herd.animals {
    cover = if old @is_worth_grazing(@place) {
      old @valley.snow.cover(@valley.land, @place)
    } else {
      0
    }

    every reason: Reason {
      paid = was.fat.listed(reason) - @herd.animals[number].fat.listed(reason)
      match reason {
        :sweeping => paid == min(cover, max(was.fat.amount - 1, 0))
        :grazing => 0 <= -paid <= was.kind().appetite
        else => paid == 0
      }
    }
  }

  @phase = :dusk
  if not @is_worth_grazing(@place) { return }
  @herd.sweep(@valley.snow.cover(@valley.land, @place), @date)
  @valley.snow.sweep(@place)
  eaten = @herd.graze(@pasture.grass_at(@place), @date)
  @pasture.eat(@place, eaten)
}

fn Game.sleep(edit self) {
  claim @herd.grazed() == old @herd.grazed()
  claim @herd.wealth() <= old @herd.wealth() and identical(@pasture, old @pasture)
  claim every number, was in old @herd.animals {
    cold = old @tonight().cold(@valley.ground(@place))
    @herd.animals[number].fat.follows(was.fat, -min(cold, was.fat.amount), :cold)
  }

  night = @tonight()
  @herd.charge_each(night.cold(@valley.ground(@place)), :cold, @date)
  @valley.snow.pass_night(@valley.land, night)
  if @date.day == winter_days {
    @phase = :spring
  } else {
    @date.day += 1
    @phase = :morning
  }
}

// This winter's record, as it would stand if spring came now.
pub fn Game.this_year(self) -> Year {
  survivors = @herd.head_count()
  deaths = @herd.animals.size - survivors - @years.sum(year => year.deaths)
  Year { survivors, deaths, fat_left: @herd.total_fat(), calves: @herd.calves_due() }
}

// The calves are born, the snow melts and the grass grows back. The herd remembers the valley.
pub fn Game.pass_summer(edit self) {
  claim succeeds == (old @phase == :spring)
  claim if fails { identical(self, old self) }

  // All the fat that's left becomes calves, in every spring.
  claim if succeeds {
    calves = @herd.animals.size - old @herd.animals.size
    calves * fat_per_calf + @herd.carried_over == old @herd.wealth() + old @herd.carried_over
      and @herd.carried_over < fat_per_calf
      and @herd.has_summered(old @herd)
  }

  // The chronicle has the calves that were born, and they're the ones that spring announced.
  claim if succeeds {
    year = old @this_year()
    @years == old @years + [year]
      and year.calves == @herd.animals.size - old @herd.animals.size
      and year.fat_left == old @herd.wealth()
  }

  claim if succeeds {
    every place: Place { @pasture.grass_at(place) == @valley.land.sites[place].grass }
  }

  claim if succeeds {
    snow = @valley.snow
    snow.storms == 0 and snow.trails.size == 0 and snow.swept.size == 0
  }

  claim if succeeds {
    @place == @valley.land.home and identical(@valley.known, old @valley.known)
  }

  claim if succeeds {
    if old @date.winter == winters {
      @phase == :finished
    } else {
      @phase == :morning and @date.winter == old @date.winter + 1 and @date.day == 1
    }
  }

  if @phase != :spring { fail Refusal.out_of_season }
  @years.push(@this_year())
  @herd.pass_summer(Date { ..@date, day: winter_days + 1 })
  @valley.snow = Snowpack()
  @pasture = Pasture(@valley.land)
  @place = @valley.land.home
  if @date.winter == winters {
    @phase = :finished
    return
  }

  @date = Date { winter: @date.winter + 1, day: 1 }
  @nights = weather.forecast(@seed, @date.winter)
  @phase = :morning
}
