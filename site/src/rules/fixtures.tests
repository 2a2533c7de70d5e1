// A small, plain world, in which a test's sums can be done by hand.
import ./grid
import ./land { Land, Site }

// Snow lies two feet deep. The top row begins with a vent, open snow, a meadow and pines, and under
// the vent is a crag.
pub fn plain_land() -> Land {
  var sites = List.filled(grid.place_count, Site {})
  sites[0] = Site { ground: :vent, snow: 0, grass: 4 }
  sites[2] = Site { ground: :meadow, grass: 50 }
  sites[3] = Site { ground: :pines, snow: 1 }
  sites[13] = Site { ground: :crag }
  Land { sites, home: 0 }
}
