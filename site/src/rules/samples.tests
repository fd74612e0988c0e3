// Values that several test files share.
import ./dice { Dice }
import ./floe { Floe, Ledge }
import ./hunt { Choice, Move, Rerolls, Situation }

// Its shoals are 1, 2 and 4, so a catch tells which ledges were washed.
pub const thick_floe = Floe {
  ledges: [
    Ledge { height: 8, fish: 1 },
    Ledge { height: 15, fish: 2 },
    Ledge { height: 20, fish: 4 },
  ],
  ice: :thick,
  safe_rolls: 1,
}

pub const thin_floe = Floe { ..thick_floe, ice: :thin }

// A choice on the thick floe, where only the first reroll is safe.
pub fn lesson(dice: Dice, rerolls: Rerolls, choice: Choice) -> Move {
  Move { situation: Situation { floe: thick_floe, dice, rerolls }, choice }
}
