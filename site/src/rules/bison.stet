// One animal, and what its age makes it good for.
import ./fat { Fat }

// `autumn_fat` is what it starts a winter with, and `appetite` is the most that it eats in a day.
// `sight` is how many steps around it the herd comes to know while it leads.
pub table Kind | autumn_fat: Size | most_fat: Size | appetite: Size | sight: Size {
  calf         | 60               | 80             | 18             | 2
  yearling     | 80               | 110            | 20             | 2
  cow          | 100              | 140            | 22             | 2
  bull         | 120              | 160            | 24             | 2
  elder        | 90               | 120            | 20             | 3
}

// The fat that a leader spends to open one step through this many feet of snow. Yearlings are the
// best in one foot, cows in two, and bulls in more. It's none for a calf, which can't break trail.
pub fn Kind.breaking_cost(self, depth: Int) -> Int? {
  claim (result is none) == (self == :calf and depth > 0)
  claim if result is some(cost) {
    if depth > 0 { cost > 0 } else { cost == 0 }
  }

  if depth <= 0 { return 0 }
  match self {
    :calf => none
    :yearling => 12 * depth - 8
    :cow => 7 * depth
    :bull => 4 * depth + 7
    :elder => 7 * depth + 2
  }
}

pub data Bison { name: Text, age: Int, is_male: Bool, fat: Fat }

pub fn Bison.kind(self) -> Kind {
  match @age {
    0 => :calf
    1 => :yearling
    2..=8 => if @is_male { :bull } else { :cow }
    else => :elder
  }
}

pub fn Bison.is_alive(self) -> Bool { @fat.amount > 0 }

pub fn Bison.can_break_trail(self) -> Bool { @is_alive() and @kind() != :calf }

// How much it would eat today, if there were enough.
pub fn Bison.hunger(self) -> Int {
  if not @is_alive() { return 0 }
  (@kind().most_fat - @fat.amount).clamp(0, @kind().appetite)
}

// Whether this is the same animal later on. Its ledger has only been added to, and if it had died,
// nothing about it has changed.
pub spec fn Bison.continues(self, earlier: Bison) -> Bool {
  @name == earlier.name
    and @is_male == earlier.is_male
    and earlier.fat.entries.is_prefix_of(@fat.entries)
    and (earlier.fat.amount > 0 or self == earlier)
}

// Whether this animal has given all its fat to calves, grown a year older and fattened again.
pub spec fn Bison.has_summered(self, in_spring: Bison) -> Bool {
  @age == in_spring.age + 1
    and @fat.amount == @kind().autumn_fat
    and @fat.listed(:calving) == in_spring.fat.listed(:calving) - in_spring.fat.amount
}

pub spec fn Bison.is_newborn(self) -> Bool { @age == 0 and @fat.amount == Kind.calf.autumn_fat }

const names: List<Text> = [
  "Boulder", "Sage", "Flint", "Willow", "Grizzle", "Clover", "Thunder", "Aspen", "Cinder", "Sedge",
  "Basalt", "Lupine", "Tor", "Juniper", "Rumble", "Yarrow", "Jasper", "Fern", "Bracken", "Ember",
  "Shale", "Wren", "Burr", "Sorrel", "Talus", "Hazel", "Soot", "Thistle", "Moss", "Aster",
]

// The name of the herd's animal with this number. When the names run out, they come round again.
pub fn name_for(number: Size) -> Text {
  name = names[number % names.size]
  if number < names.size { name } else { "{name} {number / names.size + 1}" }
}
