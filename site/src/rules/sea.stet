// A sea's number settles all of its floes and dice, so two people can play the same game.
import random
import ./dice { Dice }
import ./floe { Floe, Ledge }
import ./hunt { Hunt }
import ./water { Water }

pub const sea_count = 99_999

pub type Sea = Int where 1 <= it <= sea_count

// Each hunt has its own random numbers, so no choice in one hunt changes the dice of another.
pub fn hunt_in(sea: Int, water: Water, index: Int) -> Hunt {
  claim result.moves.is_empty()
  claim if index >= 0 { water.has_in_hunt(result.now.floe, index % 10 + 1) }

  var rng = random.stream(sea, index)
  floe = water.shape(draw_floe(edit rng), index)
  Hunt(floe, [throw(edit rng), throw(edit rng), throw(edit rng), throw(edit rng)])
}

// Higher ledges tend to hold more fish, so that a risky roll is often worth it, but not always.
fn draw_floe(edit rng: random.Rng) -> Floe {
  Floe {
    ledges: [
      Ledge { height: rng.between(7, 10), fish: rng.between(1, 3) },
      Ledge { height: rng.between(14, 16), fish: rng.between(2, 5) },
      Ledge { height: rng.between(20, 24), fish: rng.between(3, 8) },
    ],
    ice: if rng.below(2) == 0 { :thin } else { :thick },
    safe_rolls: if rng.below(3) == 0 { 2 } else { 1 },
  }
}

fn throw(edit rng: random.Rng) -> Dice {
  var thrown: Dice = [1; 6]
  for edit die in thrown { die = rng.between(1, 6) }
  thrown
}
