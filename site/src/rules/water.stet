// The four waters. Each puts its own twist on a sea's floes, and leaves the rest as it is.
import ./floe { Floe }

pub table Water | title: Str {
  open_sea      | "Open Sea"
  glacier       | "Glacier"
  reef          | "Reef"
  crossing      | "Crossing"
}

// `index` counts the hunts from 0. A half has ten, so each half of the Crossing starts at a
// glacier.
pub fn Water.shape(self, floe: Floe, index: Int) -> Floe {
  claim result.ledges == floe.ledges and result.safe_rolls == floe.safe_rolls
  claim result.ice == :glacier or result.ice == floe.ice

  match self {
    :open_sea => floe
    :glacier => Floe { ..floe, ice: :glacier }
    :crossing if index % 2 == 0 => Floe { ..floe, ice: :glacier }
    :reef | :crossing => Floe { ..floe, has_reef: true }
  }
}

// The floe is of the kind that this water has in that hunt of a half, counting from 1.
pub spec fn Water.has_in_hunt(self, floe: Floe, number: Int) -> Bool {
  is_odd = number is 1 | 3 | 5 | 7 | 9
  (floe.ice == :glacier) == (self == :glacier or (self == :crossing and is_odd))
    and floe.has_reef == (self == :reef or (self == :crossing and not is_odd))
}
