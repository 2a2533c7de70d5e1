import ./fixtures { plain_land }

test "a trail stays open through still nights, and wind drifts it shut a foot at a time" {
  land = plain_land()
  var snow = Snowpack()
  expect snow.depth_between(land, 1, 2) == 2
  snow.open_trail(2, 1)
  snow.pass_night(land, :calm)
  snow.pass_night(land, :frost)
  expect snow.depth_between(land, 1, 2) == 0
  snow.pass_night(land, :wind)
  expect snow.depth_between(land, 1, 2) == 1
  snow.pass_night(land, :wind)
  expect snow.depth_between(land, 1, 2) == 2 and snow.trails.size == 0
}

test "pines shelter a trail from wind, but not from a storm" {
  land = plain_land()
  var snow = Snowpack()
  snow.open_trail(each(2, 4), 3)
  snow.pass_night(land, :wind)
  expect snow.trails.values() == [0]
  snow.pass_night(land, :storm)
  expect snow.trails.size == 0
}

test "storms bury swept grass deeper than before, and leave a vent bare" {
  land = plain_land()
  var snow = Snowpack()
  snow.sweep(2)
  expect snow.cover(land, 2) == 0
  snow.pass_night(land, :storm)
  snow.pass_night(land, :storm)
  expect (snow.cover(land, 0), snow.cover(land, 2), snow.cover(land, 3)) == (0, 4, 2)
}

test "however many storms there have been, wind leaves a meadow swept and takes a night for each foot" {
  (land, storms) = (plain_land(), each(0..=5))
  var snow = Snowpack()
  for _ in 0..storms { snow.pass_night(land, :storm) }
  snow.sweep(2)
  snow.open_trail(1, 2)
  for nights in 1..=8 {
    snow.pass_night(land, :wind)
    expect snow.cover(land, 2) == 0
    expect snow.depth_between(land, 2, 1) == min(nights, 2 + storms)
  }
}
