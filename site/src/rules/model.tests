// The whole game again, written plainly and with its own prices. It takes a valley's land and its
// weather from the real code, and nothing else. So don't have it call the rules that it checks.
import random { Rng }
import ./diary { Move }
import ./fat { Date, Entry, Reason }
import ./game { Game, Phase, Refusal, Year }
import ./grid { Place }
import ./herd
import ./land { Land }
import ./routine { Routine }
import ./weather

data Animal { age: Int, is_male: Bool, fat: Int = 0, ledger: List<Entry> = [] }

data Build { autumn_fat: Int, most_fat: Int, appetite: Int }

table build(age: Int, is_male: Bool) -> Build {
  0     | _     => Build { autumn_fat: 60, most_fat: 80, appetite: 18 }
  1     | _     => Build { autumn_fat: 80, most_fat: 110, appetite: 20 }
  2..=8 | false => Build { autumn_fat: 100, most_fat: 140, appetite: 22 }
  2..=8 | true  => Build { autumn_fat: 120, most_fat: 160, appetite: 24 }
  _     | _     => Build { autumn_fat: 90, most_fat: 120, appetite: 20 }
}

fn Animal.price_of(self, feet: Int) -> Int? {
  if feet == 0 { return 0 }
  match @age {
    0 => none
    1 => 4 + 12 * (feet - 1)
    2..=8 => if @is_male { 11 + 4 * (feet - 1) } else { 7 + 7 * (feet - 1) }
    else => 9 + 7 * (feet - 1)
  }
}

fn Animal.note(edit self, wanted: Int, reason: Reason, date: Date) {
  change = max(wanted, -@fat)
  @fat += change
  if change != 0 { @ledger.push(Entry { date, reason, change }) }
}

fn touches(a: Place, b: Place) -> Bool {
  half_steps = (2 * (a % 13) + a / 13 % 2) - (2 * (b % 13) + b / 13 % 2)
  ((a / 13 - b / 13).abs(), half_steps.abs()) is (0, 2) | (1, 1)
}

const beside: List<List<Place>> = grid.places.map(a => grid.places.filter(b => touches(a, b)))

// `drifts` has each open step twice, once in each direction. `stops` has where each march ended.
data Model {
  seed: Int,
  land: Land,
  place: Place,
  date: Date = Date { winter: 1, day: 1 },
  phase: Phase = :morning,
  animals: List<Animal> = [],
  carried_over: Int = 0,
  autumn_heads: Int = 6,
  years: List<Year> = [],
  storms: Int = 0,
  drifts: Map<(Place, Place), Int> = Map(),
  swept: Set<Place> = Set(),
  known: Set<Place> = Set(),
  eaten: Map<Place, Int> = Map(),
  stops: Map<(Date, Phase), Place> = Map(),
}

fn Model.new(seed: Int, land: Land) -> Model {
  var model = Model { seed, land, place: land.home }
  for age in [4, 3, 1, 4, 9, 0] { model.add_animal(age, 1) }
  model.look(land.home, 4)
  model
}

fn Model.add_animal(edit self, age: Int, winter: Int) {
  var animal = Animal { age, is_male: @animals.size % 2 == 0 }
  animal.note(build(age, animal.is_male).autumn_fat, :summer, Date { winter, day: 0 })
  @animals.push(animal)
}

fn Model.look(edit self, from: Place, steps: Int) {
  @known.add(from)
  if steps == 0 { return }
  for next in beside[from] { @look(next, steps - 1) }
}

fn Model.heads(self) -> Int { @animals.count(animal => animal.fat > 0) }

fn Model.grass(self, place: Place) -> Int { @land.sites[place].grass - (@eaten.get(place) else 0) }

fn Model.fallen(self, place: Place) -> Int {
  site = @land.sites[place]
  if site.ground is :vent | :creek { return 0 }
  site.snow + (if site.ground == :pines { @storms / 2 } else { @storms })
}

fn Model.unbroken(self, a: Place, b: Place) -> Int { (@fallen(a) + @fallen(b)).ceil_div(2) }

// What the team pays for a step, and what each animal does.
fn Model.toll(self, team: [Animal], from: Place, to: Place) -> (Int, Int)? {
  ground = @land.sites[to].ground
  if not touches(from, to) or not @known.has(to) or ground == :crag { return none }
  feet = @drifts.get((from, to)) else @unbroken(from, to)
  prices = team.filter_map(member => member.price_of(feet))
  if prices.size < team.size { return none }
  (try prices.max(), if ground == :creek { 2 } else { 1 })
}

// The tolls of the ways to `goal`, in order of what each animal pays. A way is left out unless it's
// easier on the team than all those before it.
fn Model.tolls_to(self, team: [Animal], goal: Place) -> List<(Int, Int)> {
  var tolls = List<(Int, Int)>(), least_breaking = Map<Place, Int>()
  var waiting: List<(Int, Int, Place)> = [(0, 0, @place)]
  while waiting.min() is some((stride, breaking, place)) {
    if place == goal { tolls.push((breaking, stride)) }
    least_breaking[place] = breaking
    waiting.retain(it => it.2 != place or it.1 < breaking)
    for next in beside[place] {
      more = @toll(team, place, next) else continue
      if least_breaking.get(next) is some(least) and least <= breaking + more.0 { continue }
      waiting.push((stride + more.1, breaking + more.0, next))
    }
  }

  tolls
}

// Two ways may be as tiring as each other, so this takes the game's, and checks that it's a best
// one.
fn Model.march(edit self, numbers: [Int], goal: Place, path: [Place]) -> Refusal? {
  if @phase is not (:morning | :dusk) { return :out_of_season }
  team = numbers.filter_map(number => copy @animals.get(number)).filter(member => member.fat > 0)
  if team.is_empty() or team.size < numbers.size { return :no_leader }
  if team.size > 1 and team.any(member => member.age == 0) { return :no_leader }
  ways = @tolls_to(team, goal)
  needed = ways.map(way => way.0 + way.1).min() else return :no_route
  too_thin: Refusal = if team.size == 1 { :leader_too_thin(needed) } else { :team_too_thin }
  bearable = ways.filter(way => way.0 <= team.sum(member => max(member.fat - way.1 - 1, 0)))
  least = bearable.map(way => way.0 + way.1 * @heads()).min() else return too_thin
  expect path.first() == @place and path.last() == goal
  steps = List.filled_by(path.size - 1, index => (path[index], path[index + 1]))
  tolls = steps.map(((from, to)) => @toll(team, from, to) else panic("that step can't be taken"))
  (breaking, stride) = (tolls.sum(toll => toll.0), tolls.sum(toll => toll.1))
  expect breaking + stride * @heads() == least and bearable.has((breaking, stride))

  for (from, to) in steps {
    @drifts[(from, to)] = 0
    @drifts[(to, from)] = 0
  }

  for place in path {
    @look(place, if team.any(member => member.age > 8) { 3 } else { 2 })
  }

  // Each fat that a member has is listed by how much it would have left, and the highest go.
  var held = List<(Int, Int)>()
  for number in numbers {
    for left in 0..@animals[number].fat { held.push((-left, number)) }
  }

  spent = held.sorted()[..breaking]
  for number in numbers {
    @animals[number].note(-spent.count(it => it.1 == number), :breaking, @date)
  }

  for edit animal in @animals { animal.note(-stride, :walking, @date) }
  @place = goal
  @stops[(@date, @phase)] = goal
  if @phase == :morning { @feed() } else { @sleep() }
  if @heads() == 0 { @phase = :lost }
  none
}

fn Model.feed(edit self) {
  @phase = :dusk
  feet = if @swept.has(@place) { 0 } else { @fallen(@place) }
  if @grass(@place) <= feet * @heads() { return }
  @swept.add(@place)

  // Each mouthful that's wanted is listed by how fat its animal would be by then.
  var wanted = List<(Int, Int)>()
  for number, edit animal in @animals {
    if animal.fat == 0 { continue }
    animal.note(max(-feet, 1 - animal.fat), :sweeping, @date)
    limits = build(animal.age, animal.is_male)
    for fat in animal.fat..min(animal.fat + limits.appetite, limits.most_fat) {
      wanted.push((fat, number))
    }
  }

  served = wanted.sorted()[..min(wanted.size, @grass(@place))]
  for number, edit animal in @animals {
    animal.note(served.count(it => it.1 == number), :grazing, @date)
  }

  @eaten.get_or_insert(@place, 0) += served.size
}

fn Model.sleep(edit self) {
  night = weather.forecast(@seed, @date.winter)[@date.day - 1]
  (at_vent, in_pines, in_open) = match night {
    :calm => (7, 10, 11)
    :wind => (7, 11, 15)
    :frost => (8, 15, 19)
    :storm => (10, 17, 27)
  }

  ground = @land.sites[@place].ground
  cold = if ground == :vent { at_vent } else if ground == :pines { in_pines } else { in_open }
  for edit animal in @animals { animal.note(-cold, :cold, @date) }
  if night == :storm { (@storms, @drifts, @swept) = (@storms + 1, Map(), Set()) }
  if night == :wind {
    for (a, b), feet in copy @drifts {
      if [a, b].any(end => @land.sites[end].ground == :pines) { continue }
      @drifts[(a, b)] = min(feet + 1, @unbroken(a, b))
    }
  }

  @phase = if @date.day == 16 { :spring } else { :morning }
  @date.day = min(@date.day + 1, 16)
}

fn Model.pass_summer(edit self) {
  (winter, survivors, fat_left) = (@date.winter, @heads(), @animals.sum(animal => animal.fat))
  for edit animal in @animals {
    if animal.fat == 0 { continue }
    animal.note(-animal.fat, :calving, Date { winter, day: 17 })
    animal.age += 1
    animal.note(build(animal.age, animal.is_male).autumn_fat, :summer, Date {
      winter: winter + 1,
      day: 0,
    })
  }

  @carried_over += fat_left
  while @carried_over >= 160 {
    @carried_over -= 160
    @add_animal(0, winter + 1)
  }

  @years.push(Year {
    survivors,
    deaths: @autumn_heads - survivors,
    fat_left,
    calves: @heads() - survivors,
  })

  (@storms, @drifts, @swept, @eaten) = (0, Map(), Set(), Map())
  (@autumn_heads, @place) = (@heads(), @land.home)
  @phase = if winter == 5 { :finished } else { :morning }
  if winter < 5 { @date = Date { winter: winter + 1, day: 1 } }
}

fn Model.expect_same(self, played: Game) {
  expect (played.date, played.phase, played.place) == (@date, @phase, @place)
  expect played.years == @years and played.herd.carried_over == @carried_over
  expect played.herd.animals.size == @animals.size
  for number, real in played.herd.animals {
    animal = @animals[number]
    expect (real.age, real.is_male, real.fat.amount) == (animal.age, animal.is_male, animal.fat)
    expect real.fat.entries == animal.ledger
  }

  snow = played.valley.snow
  expect played.valley.known == @known and snow.swept == @swept
  for place in grid.places {
    expect played.pasture.grass_at(place) == @grass(place)
    for next in beside[place] {
      expect snow.depth_between(@land, place, next)
        == (@drifts.get((place, next)) else @unbroken(place, next))
    }
  }
}

// Gives one order to both, which have to refuse it for the same reason or else end up the same.
fn march_both(edit played: Game, edit model: Model, team: [Int], goal: Place) {
  path: List<Place> = (played.plan(team, goal).path) catch _ { [] }
  if model.march(team, goal, path) is some(reason) {
    expect played.march(team, goal) fails given and given == reason
  } else {
    played.march(team, goal)
  }

  model.expect_same(played)
}

// Half of the time this is one animal, and otherwise it's up to six, in any order.
fn draw_team(from: [Int], edit rng: Rng) -> List<Int> {
  rng.sample(from, min(if rng.below(2) == 0 { 1 } else { rng.below(7) }, from.size))
}

fn Model.trailbreakers(self) -> List<Int> {
  List
    .filled_by(@animals.size, number => number)
    .filter(it => @animals[it].fat > 0 and @animals[it].age > 0)
}

// Plays to the end. Half of the orders are for home, and the rest go up to `reach` steps from it.
// Any animal may be asked to lead, even one that's dead or was never born.
fn play_both(seed: Int, land: Land, reach: Int) -> Game {
  var played = game.start(seed, land, herd.founders()), model = Model(seed, land)
  var rng = random.new(seed)
  goals = grid.within(reach, land.home)
  while played.is_winter() {
    goal = if rng.below(2) == 0 { land.home } else { goals[rng.below(goals.size)] }
    anyone = List.filled_by(model.animals.size + 2, number => number - 1)
    team = draw_team(if rng.below(2) == 0 { anyone } else { model.trailbreakers() }, edit rng)
    march_both(edit played, edit model, team, goal)
    if played.is_winter() { continue }
    march_both(edit played, edit model, [played.herd.fallback_leader(0)], played.place)
    if played.phase == :spring {
      played.pass_summer()
      model.pass_summer()
      model.expect_same(played)
    }
  }

  played
}

expect grid.neighbors == beside

test "the game agrees with the model while a herd wanders and starves" {
  set_time_limit(120s)
  seed = each(0..60)
  expect play_both(seed, land.generate(seed), 9).phase == :lost
}

// Random orders lose a real herd in its first winter, so these valleys have grass everywhere.
test "the game agrees with the model through all five winters" {
  set_time_limit(120s)
  seed = each(0..6)
  var lush = land.generate(seed)
  for edit site in lush.sites { site.grass = 500 }
  lush.sites[lush.home].grass = 6000
  expect play_both(seed, lush, 2).phase == :finished
}

// The more that follow, the more often the least tiring way is one that the team can't bear.
test "the game agrees with the model for a large herd with thin leaders" {
  set_time_limit(120s)
  (seed, is_shared) = (each(0..30), each(false, true))
  laid_out = land.generate(seed)
  var crowd = herd.founders(), model = Model(seed, laid_out), rng = random.new(seed)
  for number in 0..rng.below(20) {
    crowd.animals.push(copy crowd.animals[number])
    model.animals.push(copy model.animals[number])
  }

  for number, edit animal in crowd.animals {
    loss = rng.below(animal.fat.amount)
    animal.fat.spend(loss, :cold, model.date)
    model.animals[number].note(-loss, :cold, model.date)
  }

  var played = game.start(seed, laid_out, crowd)
  goals = grid.within(4, laid_out.home)
  for _ in 0..30 {
    team: List<Int> = if is_shared {
      draw_team(model.trailbreakers(), edit rng)
    } else {
      [rng.below(model.animals.size)]
    }

    march_both(edit played, edit model, team, goals[rng.below(goals.size)])
  }
}

fn Model.yesterday(self) -> Routine? {
  if @phase != :morning { return none }
  date = Date { ..@date, day: @date.day - 1 }
  Routine { morning: try @stops.get((date, :morning)), night: try @stops.get((date, :dusk)) }
}

// The dead drop out. If none is left the fattest takes over, and a calf is the last resort.
fn Model.team_left(self, team: [Int]) -> List<Int> {
  left = @trailbreakers().filter(number => team.has(number))
  if not left.is_empty() { return left }
  in_line = List.filled_by(@animals.size, number => number).sorted_by(number => {
    fat = @animals[number].fat
    (not @trailbreakers().has(number), fat == 0 or not team.has(number), -fat)
  })

  [in_line[0]]
}

// Both make one march by hand, and this returns the move if it was allowed.
fn try_both(edit played: Game, edit model: Model, team: [Int], goal: Place) -> Move? {
  phase = model.phase
  march_both(edit played, edit model, team, goal)
  if model.phase == phase { none } else { diary.move_for(team, goal) }
}

// Makes yesterday's marches by hand on copies, and expects the plan to have foretold how that goes.
fn expect_day_as_planned(take played: Game, take model: Model, team: [Int], repeated: Routine) {
  planned = routine.plan(played, team, repeated)
  before = model.animals.map(animal => animal.fat)
  morning = try_both(edit played, edit model, team, repeated.morning)
  dusk_team = model.team_left(team)
  if morning is none or try_both(edit played, edit model, dusk_team, repeated.night) is none {
    expect planned is none
    return
  }

  day = planned else panic("both marches were allowed")
  expect [day.morning, day.dusk].map(march => (march.team, march.goal))
    == [(team, repeated.morning), (dusk_team, repeated.night)]
  expect day.total() == model.animals.sum(animal => animal.fat) - before.sum()
  numbers = List.filled_by(before.size, number => number)
  died = numbers.filter(number => before[number] > 0 and model.animals[number].fat == 0)
  expect day.deaths().sorted() == died.map(number => played.herd.animals[number].name).sorted()
}

// Half of these valleys have grass everywhere, so that their herds see a second winter.
test "a repeated day agrees with the model's two marches" {
  set_time_limit(120s)
  seed = each(0..40)
  var laid_out = land.generate(seed), rng = random.new(seed), moves = List<Move>()
  if seed % 2 == 0 {
    for edit site in laid_out.sites { site.grass = 500 }
  }

  var played = game.start(seed, laid_out, herd.founders()), model = Model(seed, laid_out)
  goals = grid.within(3, laid_out.home)
  for _ in 0..45 {
    expect routine.yesterday(played, moves) == model.yesterday()
    if model.phase == :spring {
      played.pass_summer()
      model.pass_summer()
      moves.push(:summer)
      continue
    }

    team = model.team_left(draw_team(model.trailbreakers(), edit rng))
    if model.yesterday() is some(repeated) { expect_day_as_planned(played, model, team, repeated) }
    goal = if rng.below(2) == 0 { laid_out.home } else { goals[rng.below(goals.size)] }
    if try_both(edit played, edit model, team, goal) is some(move) { moves.push(move) }
  }
}
