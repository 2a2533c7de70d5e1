test "a winter has three storms, and from the fourth winter it has four" {
  seed = each(0..20)
  storms = [1, 2, 3, 4, 5].map(winter => forecast(seed, winter).count(night => night == :storm))
  expect storms == [3, 3, 3, 4, 4]
}

test "a vent is warmer than pines, and pines are warmer than a meadow" {
  night = each(Weather.all)
  expect night.cold(:vent) < night.cold(:pines) < night.cold(:meadow)
}

test "each winter has fewer calm nights than the last, over many valleys" {
  seeds = List.filled_by(100, seed => seed)
  calm = [1, 2, 3, 4, 5].map(
    winter => seeds.sum(seed => forecast(seed, winter).count(night => night == :calm))
  )
  expect calm[0] > calm[1] > calm[2] > calm[3] > calm[4] > 0
}
