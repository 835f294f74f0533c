// Where in the paddock a guest can be. Those in one place hear the same news.
import ./herd { Broom }

// A broom's rider and its spectators are all beside it.
pub type Place = fence | beside(Broom)

pub const all: List<Place> = [Place.fence] + Broom.all.map(broom => Place.beside(broom))

pub fn Place.label(self) -> Str {
  match self {
    :fence => "fence"
    :beside(broom) => broom.name
  }
}
