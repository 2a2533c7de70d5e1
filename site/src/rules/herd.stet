// What the herd does together, and what that does to each animal's fat.
import ./bison { Bison, Kind }
import ./fat { Date, Fat, Reason }

pub const fat_per_calf = 160

// The dead stay in `animals`, so that their ledgers can be read and the living keep their numbers.
// `carried_over` is the fat from past springs that was too little to make a calf.
pub data Herd { animals: List<Bison>, carried_over: Size = 0 }

pub spec fn Herd.continues(self, earlier: Herd) -> Bool {
  earlier.animals.size <= @animals.size
    and every number, animal in earlier.animals { @animals[number].continues(animal) }
}

pub fn founders() -> Herd {
  var herd = Herd { animals: [] }
  for age in [4, 3, 1, 4, 9, 0] { herd.add(age, Date { winter: 1, day: 0 }) }
  herd
}

fn Herd.add(edit self, age: Int, autumn: Date) {
  number = @animals.size
  var animal = Bison { name: bison.name_for(number), age, is_male: number % 2 == 0, fat: Fat() }
  animal.fat.gain(animal.kind().autumn_fat, :summer, autumn)
  @animals.push(animal)
}

// An animal's number is its place in the list.
fn numbers_of(animals: [Bison]) -> List<Int> { List.filled_by(animals.size, number => number) }

pub fn Herd.head_count(self) -> Int {
  // The claims about routes and sweeping use this count too, so they wouldn't notice a slip in it.
  claim result == @animals.count(animal => animal.fat.amount > 0)

  @animals.count(animal => animal.is_alive())
}

pub fn Herd.total_fat(self) -> Int { @animals.sum(animal => animal.fat.amount) }

// The same total for claims to use, in which it can't overflow.
pub spec fn Herd.wealth(self) -> Int { @animals.sum(animal => animal.fat.amount) }

// All the grass that the ledgers list as eaten.
pub spec fn Herd.grazed(self) -> Int { @animals.sum(animal => animal.fat.listed(:grazing)) }

// Who leads alone once a team has nobody left to break trail. That's the fattest that can, unless
// `chosen` can. A calf is the last resort.
pub fn Herd.fallback_leader(self, chosen: Int) -> Int {
  claim if @animals.get(chosen) is some(named) and named.can_break_trail() { result == chosen }

  // While any animal lives, the herd has a living leader.
  claim if any animal in @animals { animal.fat.amount > 0 } {
    @animals.get(result) is some(leading) and leading.fat.amount > 0
  }

  // The herd is never stuck behind a calf while an older animal lives.
  claim if any animal in @animals { animal.fat.amount > 0 and animal.age > 0 } {
    @animals.get(result) is some(leading) and leading.age != 0
  }

  numbers_of(@animals).max_by(number => {
    animal = @animals[number]
    (animal.can_break_trail(), animal.is_alive() and number == chosen, animal.fat.amount)
  }) else chosen
}

// The chosen animals that can still lead, in the roster's order. If none can, one leads alone.
pub fn Herd.team(self, chosen: [Int]) -> List<Int> {
  spec is_left = any number, animal in @animals { chosen.has(number) and animal.can_break_trail() }
  claim if is_left {
    every number, animal in @animals {
      result.has(number) == (chosen.has(number) and animal.can_break_trail())
    }
  } else {
    result == [@fallback_leader(chosen.first() else 0)]
  }

  // While any animal lives, the herd has a team that the rules accept.
  claim if any animal in @animals { animal.fat.amount > 0 } { @is_team(result) }

  left =
    numbers_of(@animals).filter(number => chosen.has(number) and @animals[number].can_break_trail())
  if left.is_empty() { [@fallback_leader(chosen.first() else 0)] } else { left }
}

// The teams that one press picks.
pub table Group | label: Str  | kind: Kind? {
  bulls         | "Bulls"     | :bull
  cows          | "Cows"      | :cow
  yearlings     | "Yearlings" | :yearling
  everyone      | "Everyone"  | none
}

pub fn Herd.members_of(self, group: Group) -> List<Int> {
  numbers_of(@animals).filter(number => {
    animal = @animals[number]
    animal.can_break_trail() and (group == :everyone or group.kind == animal.kind())
  })
}

// A team is a list of its members' numbers. They're all alive, and a calf can only lead alone.
pub fn Herd.is_team(self, team: [Int]) -> Bool {
  claim result
    == (team.size > 0 and every number in team {
      @animals.get(number) is some(member)
        and member.fat.amount > 0
        and (member.age != 0 or team.size == 1)
    })

  not team.is_empty() and team.all(number => {
    member = @animals.get(number) else return false
    if team.size == 1 { member.is_alive() } else { member.can_break_trail() }
  })
}

// Each kind is listed once, so a large team's steps are as quick to price as a small one's.
pub fn Herd.kinds_in(self, team: [Int]) -> List<Kind> {
  claim every kind: Kind {
    result.has(kind) == any number in team { @animals.get(number)?.kind() == kind }
  }

  Kind.all.filter(kind => team.any(number => @animals[number].kind() == kind))
}

// The fat that each animal has to break trail with, which is 0 unless it's in the team.
pub fn Herd.purses(self, team: [Int]) -> List<Int> {
  claim result.size == @animals.size and every number, animal in @animals {
    result[number] == if team.has(number) { animal.fat.amount } else { 0 }
  }

  List.filled_by(@animals.size, number => if team.has(number) {
    @animals[number].fat.amount
  } else {
    0
  })
}

// The herd sees as far as the team's farthest-seeing member.
pub fn Herd.sight(self, team: [Int]) -> Int {
  team.map(number => @animals[number].kind().sight).max() else panic("a team has a member")
}

pub fn Herd.pay_for_breaking(edit self, shares: [Int], date: Date) {
  require shares.size == @animals.size and shares.all(share => share >= 0)
  claim @continues(old self)
  claim @wealth() <= old @wealth()
  claim @grazed() == old @grazed()
  claim every number, was in old @animals {
    @animals[number].fat.follows(was.fat, -min(shares[number], was.fat.amount), :breaking)
  }

  for number, edit animal in @animals { animal.fat.spend(shares[number], :breaking, date) }
}

// Each animal pays this much, and one that can't pay and have some left dies.
pub fn Herd.charge_each(edit self, cost: Int, reason: Reason, date: Date) {
  require cost >= 0
  claim @continues(old self)
  claim @wealth() <= old @wealth()
  claim reason == :grazing or @grazed() == old @grazed()
  claim every number, was in old @animals {
    @animals[number].fat.follows(was.fat, -min(cost, was.fat.amount), reason)
  }

  for edit animal in @animals { animal.fat.spend(cost, reason, date) }
}

// Each animal pays one fat for each foot of snow, but none works itself to death over its dinner.
pub fn Herd.sweep(edit self, depth: Int, date: Date) {
  require depth >= 0
  claim @continues(old self)
  claim @wealth() <= old @wealth()
  claim @grazed() == old @grazed()
  claim every number, was in old @animals {
    @animals[number].fat.follows(was.fat, -min(depth, max(was.fat.amount - 1, 0)), :sweeping)
  }

  for edit animal in @animals {
    if animal.is_alive() {
      animal.fat.spend(min(depth, animal.fat.amount - 1), :sweeping, date)
    }
  }
}

// Whether each living animal has had a whole day's meal since `earlier`, or can hold no more.
pub spec fn Herd.has_eaten_its_fill(self, earlier: Herd) -> Bool {
  @animals.size == earlier.animals.size and every number, was in earlier.animals {
    fat = @animals[number].fat
    meal = fat.listed(:grazing) - was.fat.listed(:grazing)
    fat.amount == 0 or meal == was.kind().appetite or fat.amount >= was.kind().most_fat
  }
}

// Returns how much of the grass was eaten.
pub fn Herd.graze(edit self, grass: Size, date: Date) -> Int {
  claim 0 <= result <= grass
  claim @continues(old self)
  claim @wealth() == old @wealth() + result
  claim @grazed() == old @grazed() + result
  claim every number, was in old @animals {
    portion = @animals[number].fat.amount - was.fat.amount
    0 <= portion <= was.hunger() and @animals[number].fat.follows(was.fat, portion, :grazing)
  }

  // None goes hungry while there's grass left.
  claim result == grass or every number, was in old @animals {
    @animals[number].fat.amount == was.fat.amount + was.hunger()
  }

  portions = share_out(grass, @animals)
  for number, portion in portions { @animals[number].fat.gain(portion, :grazing, date) }
  portions.sum()
}

// Each mouthful goes to the thinnest animal that's still hungry.
fn share_out(grass: Size, animals: [Bison]) -> List<Int> {
  claim result.size == animals.size and 0 <= result.sum() <= grass
  claim every number, portion in result { 0 <= portion <= animals[number].hunger() }
  claim result.sum() == grass
    or every number, portion in result { portion == animals[number].hunger() }

  var portions = List.filled(animals.size, 0)
  numbers = numbers_of(animals)
  for _ in 0..grass {
    hungry = numbers.filter(number => portions[number] < animals[number].hunger())
    thinnest = hungry.min_by(number => animals[number].fat.amount + portions[number]) else break
    portions[thinnest] += 1
  }

  portions
}

// The calves that the herd's fat would make if spring came now.
pub fn Herd.calves_due(self) -> Int { (@total_fat() + @carried_over) / fat_per_calf }

pub spec fn Herd.has_summered(self, in_spring: Herd) -> Bool {
  every number, animal in @animals {
    if in_spring.animals.get(number) is some(earlier) {
      earlier.fat.amount == 0 or animal.has_summered(earlier)
    } else {
      animal.is_newborn()
    }
  }
}

// All the fat that's left becomes calves. Then the survivors grow a year older, and fatten again.
pub fn Herd.pass_summer(edit self, spring: Date) {
  claim (@animals.size - old @animals.size) * fat_per_calf + @carried_over
    == old @wealth() + old @carried_over
  claim 0 <= @carried_over < fat_per_calf
  claim @continues(old self)
  claim @has_summered(old self)

  calves = @calves_due()
  @carried_over = (@total_fat() + @carried_over) % fat_per_calf
  autumn = Date { winter: spring.winter + 1, day: 0 }
  for edit animal in @animals {
    if not animal.is_alive() { continue }
    animal.fat.spend(animal.fat.amount, :calving, spring)
    animal.age += 1
    animal.fat.gain(animal.kind().autumn_fat, :summer, autumn)
  }

  for _ in 0..calves { @add(0, autumn) }
}
