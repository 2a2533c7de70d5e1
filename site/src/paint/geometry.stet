// Where things are in the picture, which is measured in its own units and scaled to fit the screen.
import ../rules/grid { Place }

pub const width = 1080.0
pub const height = 720.0
pub const horizon = 128.0

const cell_width = 78.0
const row_height = 56.0

pub data Point { x: F64, y: F64 }

pub fn Point.plus(self, x: F64, y: F64) -> Point { Point { x: @x + x, y: @y + y } }

pub fn Point.toward(self, other: Point, part: F64) -> Point {
  @plus((other.x - @x) * part, (other.y - @y) * part)
}

pub fn center(place: Place) -> Point {
  Point {
    x: 52.0 + F64(grid.easting(place)) * cell_width / 2.0,
    y: horizon + 38.0 + F64(grid.row_of(place)) * row_height,
  }
}

pub fn corners(place: Place) -> List<Point> {
  offsets = [(0.0, -2.0), (1.0, -1.0), (1.0, 1.0), (0.0, 2.0), (-1.0, 1.0), (-1.0, -1.0)]
  offsets.map(((x, y)) => center(place).plus(x * cell_width / 2.0, y * row_height / 3.0))
}

// How far a point is from a place's center, in steps. The ground is seen at a slant, which this
// undoes.
fn steps_away(point: Point, place: Place) -> F64 {
  across = (point.x - center(place).x) / cell_width
  down = (point.y - center(place).y) / row_height
  (across * across + 0.75 * down * down).sqrt()
}

pub fn place_under(point: Point) -> Place? {
  nearest =
    try grid.places.min_by(place => (1000.0 * steps_away(point, place)).to_int_clamped(0, 99_999))
  if steps_away(point, nearest) < 0.6 { nearest } else { none }
}

// A number from 0 to 1 that looks random, but is the same on every frame.
pub fn noise(a: Int, b: Int) -> F64 {
  wave = (F64(a) * 127.1 + F64(b) * 311.7 + 1.3).sin() * 43758.5453
  wave - wave.floor()
}

// One of `count` points that are spread evenly over a place, as seeds are over a sunflower.
pub fn scatter(place: Place, index: Int, count: Int, radius: F64) -> Point {
  angle = F64(index) * 2.4 + 6.3 * noise(place, 0)
  reach = radius * ((F64(index) + 0.5) / F64(count)).sqrt()
  center(place).plus(reach * angle.cos(), 0.66 * reach * angle.sin())
}
