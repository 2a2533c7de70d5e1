// The grass that's left this winter. Nothing here makes it grow, so it can only go down.
import ./grid { Place }
import ./land { Land }

pub type Pasture { grass: List<Size> }
  claim @grass.size == grid.place_count

pub fn Pasture.new(land: Land) -> Pasture {
  claim every place: Place { result.grass_at(place) == land.sites[place].grass }

  Pasture { grass: land.sites.map(site => site.grass) }
}

pub fn Pasture.grass_at(self, place: Place) -> Size { @grass[place] }

pub fn Pasture.eat(edit self, place: Place, eaten: Int) {
  require 0 <= eaten <= @grass_at(place)
  claim every other: Place {
    @grass_at(other) == old @grass_at(other) - (if other == place { eaten } else { 0 })
  }

  @grass[place] -= eaten
}
