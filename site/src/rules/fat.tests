const today = Date { winter: 1, day: 3 }

test "each gain and loss is listed, in order" {
  var fat = Fat()
  fat.gain(50, :summer, today)
  fat.spend(12, :breaking, today)
  expect fat.amount == 38
  expect fat.entries.map(entry => (entry.reason, entry.change)) == [(:summer, 50), (:breaking, -12)]
}

test "a cost that's too great takes only what there is" {
  var fat = Fat()
  fat.gain(5, :summer, today)
  fat.spend(9, :cold, today)
  fat.spend(9, :cold, today)
  expect fat.amount == 0
  expect fat.entries.map(entry => entry.change) == [5, -5]
}
