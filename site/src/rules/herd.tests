const today = Date { winter: 1, day: 1 }

fn cows(amounts: [Int]) -> Herd {
  animals = amounts.map(amount => {
    var fat = Fat()
    fat.gain(amount, :summer, today)
    Bison { name: "Cow", age: 3, is_male: false, fat }
  })

  Herd { animals }
}

fn amounts_of(herd: Herd) -> List<Int> { herd.animals.map(animal => animal.fat.amount) }

test "with plenty of grass, each living animal eats its fill" {
  var herd = cows([50, 0, 135])
  expect herd.graze(100, today) == 27
  expect amounts_of(herd) == [72, 0, 140]
}

test "scarce grass goes to the thinnest" {
  var herd = cows([50, 10, 14])
  expect herd.graze(10, today) == 10
  expect amounts_of(herd) == [50, 17, 17]
}

test "cold can kill, but sweeping can't" {
  var herd = cows([50, 3, 0])
  herd.sweep(4, today)
  expect amounts_of(herd) == [46, 1, 0]
  herd.charge_each(3, :cold, today)
  expect amounts_of(herd) == [43, 0, 0] and herd.head_count() == 1
}

test "spring turns fat into calves, and keeps the remainder for next year" {
  var herd = cows([120, 0, 110])
  herd.pass_summer(today)
  expect amounts_of(herd) == [100, 0, 100, 60] and herd.carried_over == 70
  herd.pass_summer(today)
  expect amounts_of(herd) == [100, 0, 100, 80, 60, 60] and herd.carried_over == 10
}

test "spring adds to the survivors' ledgers, and leaves those of the dead" {
  var herd = cows([120, 30])
  herd.charge_each(30, :cold, today)
  herd.pass_summer(today)
  ledgers =
    herd.animals.map(animal => animal.fat.entries.map(entry => (entry.reason, entry.change)))
  expect ledgers[0] == [(:summer, 120), (:cold, -30), (:calving, -90), (:summer, 100)]
  expect ledgers[1] == [(:summer, 30), (:cold, -30)]
}

test "when the leader dies, the fattest trailbreaker takes over" {
  var herd = cows([0, 30, 40, 70])
  herd.animals[3].age = 0
  expect [0, 1, 2, 3, 99].map(chosen => herd.fallback_leader(chosen)) == [2, 1, 2, 2, 2]
  herd.charge_each(40, :cold, today)
  expect herd.fallback_leader(1) == 3
}

test "the dead drop out of a team, and the fattest takes over from the last" {
  var herd = cows([20, 30, 40, 70, 50])
  herd.animals[3].age = 0
  expect herd.team([1, 3, 0, 99]) == [0, 1]
  herd.charge_each(20, :cold, today)
  expect herd.team([0, 1]) == [1]
  herd.charge_each(10, :cold, today)
  expect herd.team([0, 1]) == [4]
  herd.charge_each(20, :cold, today)
  expect herd.team([0, 1]) == [3]
}

test "a group has the living of its kind, and an elder counts only among everyone" {
  var herd = founders()
  expect Group.all.map(group => herd.members_of(group)) == [[0], [1, 3], [2], [0, 1, 2, 3, 4]]
  herd.charge_each(80, :cold, today)
  expect Group.all.map(group => herd.members_of(group)) == [[0], [1, 3], [], [0, 1, 3, 4]]
}
