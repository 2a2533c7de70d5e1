test "a point anywhere in a hexagon is over that place" {
  place = each(grid.places)
  expect corners(place).all(corner => place_under(center(place).toward(corner, 0.95)) == place)
}

test "the sky is no place" { expect place_under(Point { x: 500.0, y: 60.0 }) is none }
