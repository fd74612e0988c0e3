// The pod's six dice, and the waves that their matching sets make.

pub const dice_count = 6

pub type Face = Int where 1 <= it <= 6
pub type Dice = [Face; dice_count]

pub const faces: [Face; 6] = [1, 2, 3, 4, 5, 6]

// A wave is all the dice that show one face. An orca swims in it for each of them.
pub data Wave { face: Face, size: Int } where 0 <= size <= dice_count

pub fn Wave.height(self) -> Int { @face * @size }

// The wave after one more match. Six alike have no die left to add.
pub fn Wave.grown(self) -> Wave { Wave { face: @face, size: min(@size + 1, dice_count) } }

pub fn wave_of(dice: Dice, face: Face) -> Wave {
  claim result.face == face and result.size == dice.count(die => die == face)

  // Matching dice add up to the wave's height.
  claim result.height() == dice.sum(die => if die == face { Int(die) } else { 0 })

  Wave { face, size: dice.count(die => die == face) }
}

// The dice that show `kept` stay where they are, and each of the others lands as `thrown` says.
pub fn reroll(dice: Dice, kept: Face, thrown: Dice) -> Dice {
  claim every i in 0..dice_count {
    result[i] == if dice[i] == kept { kept } else { thrown[i] }
  }

  var landed = thrown
  for i in 0..dice_count {
    if dice[i] == kept { landed[i] = kept }
  }

  landed
}

// The chance, to the nearest percent, that rolling the other dice adds at least one to the wave.
pub fn Wave.chance_to_grow(self) -> Int {
  rolled = dice_count - @size
  (outcomes, misses) = (6.pow(rolled), 5.pow(rolled))
  (100 * (outcomes - misses) + outcomes / 2) / outcomes
}
