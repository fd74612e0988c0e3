// Values that several test files share.
import ./floe { Floe, Ledge }

// Its shoals are 1, 2 and 4, so a catch tells which ledges were washed.
pub const thick_floe = Floe {
  ledges: [
    Ledge { height: 8, fish: 1 },
    Ledge { height: 15, fish: 2 },
    Ledge { height: 20, fish: 4 },
  ],
  ice: :thick,
  safe_rolls: 1,
}

pub const thin_floe = Floe { ..thick_floe, ice: :thin }
