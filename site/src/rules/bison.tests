import ./fat { Date }

fn cow_with(amount: Int) -> Bison {
  var fat = Fat()
  fat.gain(amount, :summer, Date { winter: 1, day: 0 })
  Bison { name: "Sage", age: 4, is_male: false, fat }
}

fn best_in(depth: Int) -> Kind? { Kind.all.min_by(kind => kind.breaking_cost(depth) else 999) }

test "the best leader depends on the snow" {
  expect best_in(1) == :yearling
  expect best_in(2) == :cow
  expect best_in(each(3..10)) == :bull
}

test "a calf grows into a trailbreaker" {
  kinds = [0, 1, 2, 8, 9].map(age => Bison { ..cow_with(1), age }.kind())
  expect kinds == [:calf, :yearling, :cow, :cow, :elder]
  expect not Bison { ..cow_with(50), age: 0 }.can_break_trail()
  expect Bison { ..cow_with(50), age: 1 }.can_break_trail()
}

test "the full and the dead aren't hungry" {
  expect [0, 1, 135, 140].map(amount => cow_with(amount).hunger()) == [0, 22, 5, 0]
}

test "no two animals share a name" {
  expect Set.of(List.filled_by(100, number => name_for(number))).size == 100
}
