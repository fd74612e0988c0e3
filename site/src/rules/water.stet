// The four waters. Each puts its own twist on a sea's floes, and leaves the rest as it is.
import ./floe { Floe }

pub table Water | title: Str {
  open_sea      | "Open Sea"
  glacier       | "Glacier"
  reef          | "Reef"
  crossing      | "Crossing"
}

// `index` counts the hunts from 0. A half has ten, so each half of the Crossing starts at a
// glacier.
pub fn Water.shape(self, floe: Floe, index: Int) -> Floe {
  match self {
    :open_sea => floe
    :glacier => Floe { ..floe, ice: :glacier }
    :crossing if index % 2 == 0 => Floe { ..floe, ice: :glacier }
    :reef | :crossing => Floe { ..floe, has_reef: true }
  }
}
