// The parts of a valley that never change, and how a seed lays them out.
import random { Rng }
import ./grid { Place, distance, places }

// `stride` is the fat that each animal spends to step onto this ground. None can climb a crag.
pub table Ground | label: Str   | stride: Size? {
  snowfield      | "Open snow"  | 1
  meadow         | "Meadow"     | 1
  pines          | "Pines"      | 1
  vent           | "Warm vent"  | 1
  creek          | "Warm creek" | 2
  crag           | "Crag"       | none
}

// `snow` is in feet, and `grass` is in the fat that it would make. Both are as a winter begins.
pub data Site { ground: Ground = :snowfield, snow: Size = 2, grass: Size = 0, name: Text? = none }

pub fn Site.title(self) -> Text { @name else @ground.label }

pub data Land { sites: List<Site>, home: Place } where sites.size == grid.place_count

const vent_names: List<Text> = ["Old Kettle", "Opal Pool", "The Grumbler", "Dragon's Breath"]

const meadow_names: List<Text> = [
  "Elk Park", "Larkspur Flat", "Raven Meadow", "Gentian Hollow", "Fox Bottom", "Camas Prairie",
  "Swan Flat", "Coyote Bench", "Long Meadow", "Owl Hollow", "Sweetgrass",
]

const vent_grass = 12

pub fn generate(seed: Int) -> Land {
  var rng = random.new(seed)
  var sites = List.filled(grid.place_count, Site {})
  pile_snow(edit sites, edit rng)
  run_creek(edit sites, edit rng)
  vents = open_vents(edit sites, edit rng)
  sow_meadows(edit sites, vents, edit rng)
  raise_crags(edit sites, vents[0], edit rng)
  plant_pines(edit sites, edit rng)
  Land { sites, home: vents[0] }
}

// Picks a piece of open snow that suits, if there's one left.
fn pick_open(sites: [Site], edit rng: Rng, suits: fn(Place) -> Bool) -> Place? {
  rng.choice(places.filter(place => sites[place].ground == :snowfield and suits(place)))
}

fn nearest(place: Place, others: [Place]) -> Int {
  others.map(other => distance(place, other)).min() else grid.place_count
}

fn is_inland(place: Place, margin: Int) -> Bool {
  margin <= grid.column_of(place) < grid.columns - margin
    and margin <= grid.row_of(place) < grid.rows - margin
}

fn pile_snow(edit sites: List<Site>, edit rng: Rng) {
  drifts = rng.sample(places, 6)
  for place in places { sites[place].snow = max(5 - nearest(place, drifts), 2) }
}

// The creek winds from the west side of the valley to the east.
fn run_creek(edit sites: List<Site>, edit rng: Rng) {
  var place = Place(rng.between(2, grid.rows - 3) * grid.columns)
  loop {
    sites[place] = Site { ground: :creek, snow: 0 }
    if grid.column_of(place) == grid.columns - 1 { return }
    onward = grid.neighbors[place].filter(next => can_flow(sites, place, next))
    place = rng.choice(onward) else return
  }
}

// The creek keeps heading east, and never runs alongside itself.
fn can_flow(sites: [Site], from: Place, to: Place) -> Bool {
  grid.easting(to) > grid.easting(from)
    and 1 <= grid.row_of(to) < grid.rows - 1
    and grid.neighbors[to].count(other => sites[other].ground == :creek) == 1
}

// The first vent is the herd's home, so it's kept well away from the edge.
fn open_vents(edit sites: List<Site>, edit rng: Rng) -> List<Place> {
  var vents = List<Place>()
  for name in vent_names {
    margin = if vents.is_empty() { 3 } else { 1 }
    vent =
      pick_open(sites, edit rng, it => is_inland(it, margin) and nearest(it, vents) >= 5) else break
    sites[vent] = Site { ground: :vent, snow: 0, grass: vent_grass, name }
    vents.push(vent)
  }

  vents
}

// Two meadows are in sight of home. The farther a meadow is from warmth, the richer it is.
fn sow_meadows(edit sites: List<Site>, vents: [Place], edit rng: Rng) {
  var meadows = List<Place>()
  for name in meadow_names {
    var found = pick_open(sites, edit rng, it => suits_meadow(it, vents, meadows, gap: 3))

    // The creek may leave no room to keep the two by home apart, and then they lie closer.
    if found is none and meadows.size < 2 {
      found = pick_open(sites, edit rng, it => suits_meadow(it, vents, meadows, gap: 1))
    }

    meadow = found else break
    grass = 160 * min(nearest(meadow, vents), 5) + 20 * rng.below(5)
    sites[meadow] = Site { ground: :meadow, snow: min(sites[meadow].snow, 3), grass, name }
    meadows.push(meadow)
  }
}

fn suits_meadow(place: Place, vents: [Place], meadows: [Place], gap: Int) -> Bool {
  is_near_home = distance(place, vents[0]) == 2
  is_near_home == (meadows.size < 2)
    and nearest(place, vents) >= 2
    and nearest(place, meadows) >= gap
}

// No two crags touch, so they can't wall off any part of the valley.
fn raise_crags(edit sites: List<Site>, home: Place, edit rng: Rng) {
  var avoided: List<Place> = [home]
  for _ in 0..8 {
    crag = pick_open(sites, edit rng, it => nearest(it, avoided) >= 2) else return
    sites[crag].ground = :crag
    avoided.push(crag)
  }
}

fn plant_pines(edit sites: List<Site>, edit rng: Rng) {
  for _ in 0..7 {
    grove = pick_open(sites, edit rng, _ => true) else return
    for place in grid.within(1, grove) {
      if sites[place].ground == :snowfield and rng.below(3) > 0 {
        sites[place] = Site { ground: :pines, snow: 1 }
      }
    }
  }
}
