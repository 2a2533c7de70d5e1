fn places_of(land: Land, ground: Ground) -> List<Place> {
  places.filter(place => land.sites[place].ground == ground)
}

test "a seed always gives the same valley" {
  expect generate(7) == generate(7)
  expect generate(7) != generate(8)
}

test "every valley starts the herd at a vent, with two meadows in sight and more to find" {
  land = generate(each(0..150))
  meadows = places_of(land, :meadow)
  expect land.sites[land.home].ground == :vent
  expect meadows.count(meadow => distance(meadow, land.home) <= 2) == 2
  expect meadows.size >= 9 and places_of(land, :vent).size >= 2
}

// These are some of the 71 valleys that used to get just one meadow.
test "a valley gets all its meadows, even if the creek crowds those by home" {
  land = generate(each(673, 2651, 3315, 31423))
  meadows = places_of(land, :meadow)
  expect meadows.count(meadow => distance(meadow, land.home) <= 2) == 2 and meadows.size >= 9
}

test "crags cut nothing off" {
  land = generate(each(0..40))
  var reached = Set<Place>(), waiting: List<Place> = [land.home]
  while waiting.pop() is some(place) {
    if land.sites[place].ground == :crag or reached.has(place) { continue }
    reached.add(place)
    waiting.extend(grid.neighbors[place])
  }

  expect reached.size + places_of(land, :crag).size == grid.place_count
}

test "steaming ground has very little food" {
  land = generate(each(0..20))
  expect places_of(land, :vent).all(vent => land.sites[vent].grass == 12)
  expect places_of(land, :meadow).all(meadow => land.sites[meadow].grass >= 320)
}
