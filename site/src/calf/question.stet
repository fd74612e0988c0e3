// The things that a calf can notice. Which of them matter is for the lessons to say.
import ../rules/dice { wave_of }
import ../rules/hunt { Situation }

// When several questions sort the lessons equally well, the calf takes the first of them.
pub table Question  | text: Str {
  is_safe           | "Is the next roll safe?"
  has_every_fish    | "Is every fish in reach?"
  has_any_fish      | "Is any fish in reach?"
  has_four_fish     | "Are 4+ fish in reach?"
  has_half_the_fish | "Are at least half the fish in reach?"
  match_adds_four   | "Could one more match add 4+ fish?"
  match_tips_floe   | "Is the floe one match from tipping?"
  has_three_alike   | "Do 3+ dice match?"
  has_high_pair     | "Is there a pair of 5s or 6s?"
  is_ice_thin       | "Is the ice thin?"
  has_reef          | "Is there a reef?"
}

pub fn Question.answer(self, now: Situation) -> Bool {
  claim never panics

  // With no glacier and no reef, this is a matter of counting, as it was for the oldest saved
  // games.
  claim if self == :match_tips_floe
      and not now.floe.has_reef
      and now.floe.ice.tips_at is some(alike) {
    result == (most_alike(now) + 1 == alike)
  }

  match self {
    :is_safe => now.is_safe()
    :has_every_fish => now.fish_in_reach() == now.floe.fish()
    :has_any_fish => now.fish_in_reach() > 0
    :has_four_fish => now.fish_in_reach() >= 4
    :has_half_the_fish => 2 * now.fish_in_reach() >= now.floe.fish()
    :match_adds_four => fish_after_a_match(now) - now.fish_in_reach() >= 4
    :match_tips_floe => is_one_match_from_tipping(now)
    :has_three_alike => most_alike(now) >= 3
    :has_high_pair => wave_of(now.dice, 5).size >= 2 or wave_of(now.dice, 6).size >= 2
    :is_ice_thin => now.floe.ice == :thin
    :has_reef => now.floe.has_reef
  }
}

fn most_alike(now: Situation) -> Int {
  var most = 0
  for die in now.dice { most = max(most, wave_of(now.dice, die).size) }
  most
}

fn is_one_match_from_tipping(now: Situation) -> Bool {
  not now.dice.any(face => now.floe.is_tipped_by(wave_of(now.dice, face)))
    and now.dice.any(face => now.floe.is_tipped_by(wave_of(now.dice, face).grown()))
}

// The most fish that would be in reach if one of the sets had one more die.
fn fish_after_a_match(now: Situation) -> Int {
  var most = 0
  for face in now.dice {
    most = max(most, now.floe.fish_washed_by(wave_of(now.dice, face).grown()))
  }

  most
}
