// The valley is a grid of hexagons, numbered in reading order. Odd rows sit half a step east.

pub const columns = 13
pub const rows = 10
pub const place_count = columns * rows

pub type Place = Int where 0 <= it < place_count

pub const places: List<Place> = List.filled_by(place_count, index => Place(index))

pub fn column_of(place: Place) -> Int { place % columns }

pub fn row_of(place: Place) -> Int { place / columns }

// How far east a place is, in half steps.
pub fn easting(place: Place) -> Int { 2 * column_of(place) + row_of(place) % 2 }

pub fn place_at(column: Int, row: Int) -> Place? {
  if not (0 <= column < columns and 0 <= row < rows) { return none }
  Place(row * columns + column)
}

// The fewest steps between two places, if nothing were in the way.
pub fn distance(a: Place, b: Place) -> Int {
  down = row_of(b) - row_of(a)
  across = (column_of(b) - row_of(b) / 2) - (column_of(a) - row_of(a) / 2)
  (across.abs() + down.abs() + (across + down).abs()) / 2
}

pub fn within(steps: Int, center: Place) -> List<Place> {
  places.filter(place => distance(center, place) <= steps)
}

// For each place, those that are one step from it.
pub const neighbors: List<List<Place>> =
  places.map(from => places.filter(to => distance(from, to) == 1))
