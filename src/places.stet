// Where in the paddock a guest can be. Those in one place hear the same news.
import ./herd { Broom }

// A broom's rider and its spectators are all beside it.
pub type Place = fence | beside(Broom)

pub const all: List<Place> = [Place.fence] + Broom.all.map(broom => Place.beside(broom))

pub fn Place.label(self) -> Str {
  match self {
    :fence => "fence"
    :beside(broom) => broom.name
  }
}

// How many guests are in each place.
pub type Headcounts { by_place: Map<Place, Size> = Map() }

pub fn Headcounts.new() -> Headcounts { Headcounts {} }

pub fn Headcounts.at(self, place: Place) -> Size { @by_place.get(place) else 0 }

pub fn Headcounts.count_in(edit self, place: Place) { @by_place.get_or_insert(place, 0) += 1 }

pub fn Headcounts.count_out(edit self, place: Place) { @by_place[place] -= 1 }
