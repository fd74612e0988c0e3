import ./samples { reef_floe, thick_floe }
import ./sea { hunt_in }
import ./water { Water }

const first_roll: Dice = [5, 5, 1, 2, 3, 3]
const no_five: Dice = [1, 1, 1, 2, 6, 6]
const a_five: Dice = [1, 1, 5, 2, 3, 4]

fn played(throws: Throws, choices: [Choice]) -> Hunt {
  var hunt = Hunt(thick_floe, throws)
  for choice in choices { expect hunt.play(choice) }
  hunt
}

test "sending at once takes what the best wave reaches" {
  hunt = played([first_roll, a_five, a_five, a_five], [:send])
  expect hunt.outcome == :sent(Wave { face: 5, size: 2 }) and hunt.caught() == 1
}

test "a safe roll may miss, but a risky one that misses catches nothing" {
  throws: Throws = [first_roll, no_five, no_five, a_five]
  expect not played(throws, [:keep(5)]).is_over()
  lost = played(throws, [:keep(5), :keep(5)])
  expect lost.outcome == :collapsed(Wave { face: 5, size: 2 }) and lost.caught() == 0
}

test "a risky roll that matches goes on" {
  expect played([first_roll, no_five, a_five, no_five], [:keep(5), :keep(5), :send]).caught() == 3
}

test "keeping another number rolls the dice that were kept before" {
  hunt = played([first_roll, no_five, [6, 2, 2, 2, 1, 1], no_five], [:keep(5), :keep(6)])
  expect hunt.now.dice == [6, 2, 2, 2, 6, 6] and not hunt.is_over()
}

test "the wave goes by itself after the third reroll" {
  hunt = played([first_roll, no_five, a_five, [1, 1, 1, 5, 1, 1]], [:keep(5), :keep(5), :keep(5)])
  expect hunt.outcome == :sent(Wave { face: 5, size: 4 }) and hunt.caught() == 7
  expect hunt.moves.size == 3
}

test "six alike go by themselves, and that isn't recorded as a choice" {
  at_once = played([[2; 6], a_five, a_five, a_five], [])
  expect at_once.caught() == 7 and at_once.moves.is_empty()
  later = played([first_roll, [5; 6], a_five, a_five], [:keep(5)])
  expect later.caught() == 7 and later.moves.size == 1
}

test "a risky roll that takes a set past a reef's limit goes on, and the number can be switched" {
  var hunt = Hunt(reef_floe, [first_roll, a_five, [1, 1, 1, 5, 4, 4], [4, 4, 1, 2, 1, 1]])
  expect hunt.play(:keep(5)) and hunt.play(:keep(5))
  expect hunt.now.dice == [5, 5, 5, 5, 4, 4] and not hunt.is_over()
  expect hunt.play(:keep(4)) and hunt.caught() == 7
}

test "a die that wasn't rolled can't be kept, and a hunt that's over takes no more choices" {
  var hunt = Hunt(thick_floe, [first_roll, a_five, a_five, a_five])
  expect not hunt.play(:keep(6))
  expect hunt.play(:send)
  expect not hunt.play(:send)
  expect not hunt.play(:keep(5))
}

test "a sea has the same ledges, fish, safe rolls and throws in every water" (
  sea: u16,
  water: Water,
  index: u8,
) {
  (open, other) = (hunt_in(sea, :open_sea, index), hunt_in(sea, water, index))
  expect other.throws == open.throws and other.now.floe.ledges == open.now.floe.ledges
  expect other.now.floe.safe_rolls == open.now.floe.safe_rolls
  expect other.now.floe.ice == :glacier or other.now.floe.ice == open.now.floe.ice
}

// Each of the 36 pairs of faces should come up about 200 times.
test "any two of a hunt's 24 dice are fair, and tell nothing about each other" {
  hunts = List.filled_by(7200, i => hunt_in(1 + i / 20, :open_sea, i % 20).throws)
  for later in 0..24 {
    for earlier in 0..later {
      var counts = [0; 36]
      for throws in hunts {
        (one, other) = (throws[earlier / 6][earlier % 6], throws[later / 6][later % 6])
        counts[6 * (one - 1) + other - 1] += 1
      }

      expect counts.all(count => 130 < count < 270)
    }
  }
}
