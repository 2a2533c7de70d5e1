test "a winter has three storms, and from the fourth winter it has four" {
  seed = each(0..20)
  storms = [1, 2, 3, 4, 5].map(winter => forecast(seed, winter).count(night => night == :storm))
  expect storms == [3, 3, 3, 4, 4]
}

test "a vent is warmer than pines, and pines are warmer than a meadow" {
  night = each(Weather.all)
  expect night.cold(:vent) < night.cold(:pines) < night.cold(:meadow)
}
