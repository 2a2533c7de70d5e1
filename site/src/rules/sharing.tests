// The owner's cases for teams. Each starts on the first morning of valley 71.
import ../places/valley_71 { place }
import ./fixtures { fat_of }
import ./game { Game, Refusal }
import ./grid { Place }
import ./land
import ./quote { Quote }

const boulder = 0
const sage = 1
const flint = 2
const willow = 3
const grizzle = 4

fn first_morning(fat: [Int]) -> Game {
  game.start(71, land.generate(71), fixtures.founders_with(fat))
}

fn quoted(played: Game, team: [Int], goal: Str) -> Quote {
  :quoted(found) = quote.offer(played, team, place(goal)) else panic("the march was refused")
  found
}

// Each animal's entries for breaking trail.
fn shares(played: Game) -> List<List<Int>> {
  played.herd.animals.map(animal => {
    animal.fat.entries.filter(entry => entry.reason == :breaking).map(entry => -entry.change)
  })
}

test "two cows share a trail, and pay nothing to come back along it" {
  var played = Game(71)
  bill = quoted(played, [sage, willow], "Elk Park")
  expect bill.lines.map(line => line.change) == [-35, -12, -18, 126] and bill.total() == 61
  played.march([sage, willow], place("Elk Park"))
  expect fat_of(played) == [139, 99, 95, 100, 105, 73]
  played.march([sage, willow], place("Old Kettle"))
  expect shares(played) == [[], [18], [], [17], [], []]
  expect fat_of(played) == [129, 89, 85, 90, 95, 63]
}

test "a bull and two cows pay the dearer price of each step" {
  var played = Game(71)
  expect played.march([boulder, sage, willow], place("Elk Park")).toll.breaking == 15 + 21
  expect shares(played) == [[26], [5], [], [5], [], []]
  expect fat_of(played) == [113, 112, 95, 112, 105, 73]
}

test "a member that's never the fattest has no entry" {
  var played = Game(71)
  expect played.march([sage, flint], place("Swan Flat")).toll.stride == 12
  expect shares(played) == [[], [21], [], [], [], []]
  expect fat_of(played) == [130, 87, 86, 108, 96, 64]
}

test "an elder in the team sees farther" {
  var with_elder = Game(71), without = Game(71)
  with_elder.march([sage, grizzle], place("Elk Park"))
  without.march([sage, willow], place("Elk Park"))
  expect shares(with_elder) == [[], [25], [], [], [14], []]
  expect with_elder.valley.known.has(place("Gentian Hollow"))
  expect not without.valley.known.has(place("Gentian Hollow"))
}

test "two thin cows can just bear what neither can alone" {
  var played = first_morning([120, 20, 80, 21, 90, 60])
  expect played.march([each(sage, willow)], place("Elk Park")) fails Refusal.leader_too_thin(37)
  played.march([sage, willow], place("Elk Park"))
  expect shares(played) == [[], [17], [], [18], [], []]
  for cow in [sage, willow] {
    expect played.herd.animals[cow].fat.balances().reversed()[..2] == [23, 1]
  }
}

test "a team that's one fat short is refused, and nothing changes" {
  var played = first_morning([120, 20, 80, 20, 90, 60])
  expect played.march([sage, willow], place("Elk Park")) fails Refusal.team_too_thin
  expect played == first_morning([120, 20, 80, 20, 90, 60])
}

test "a member with nothing to spare pays no share, and its death is foretold" {
  var played = first_morning([120, 2, 80, 100, 90, 60])
  expect quoted(played, [sage, willow], "Elk Park").deaths == ["Sage"]
  played.march([sage, willow], place("Elk Park"))
  expect shares(played) == [[], [], [], [35], [], []]
  expect fat_of(played) == [139, 0, 95, 82, 105, 73]
  expect played.herd.team([sage, willow]) == [willow]
}

test "a team goes round if it's a little too thin, and is refused if it's thinner still" {
  (fat, paid, stride) = each((30, [23, 22], 6), (29, [19, 18], 8))
  var played = first_morning([fat, fat, 80, 100, 90, 60])
  expect played.march([boulder, sage], place("Coyote Bench")).toll.stride == stride
  expect shares(played).flat_map(entries => entries) == paid
  expect first_morning([27, 27, 80, 100, 90, 60])
    .plan([boulder, sage], place("Coyote Bench")) fails Refusal.team_too_thin
}
