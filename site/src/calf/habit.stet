// The things that a calf can learn to do. A habit makes a choice from any dice.
import ../rules/dice { Dice, Face, Wave, wave_of }
import ../rules/hunt { Choice, Move }

// `nearest(6)` keeps the highest number that was rolled, and `nearest(1)` the lowest.
pub type Habit = send | biggest_set | tallest_wave | nearest(Face)

// When several habits fit the lessons equally well, the calf takes the first of them.
pub const habits: [Habit; 9] = [
  :send, :biggest_set, :tallest_wave,
  :nearest(6), :nearest(1), :nearest(5), :nearest(4), :nearest(3), :nearest(2),
]

pub fn Habit.choose(self, dice: Dice) -> Choice {
  claim (result == :send) == (self == :send)
  claim if result is :keep(face) { dice.has(face) }
  claim if self is :nearest(face) and dice.has(face) { result == :keep(face) }
  claim if result is :keep(kept) {
    every other in dice { @keeps_before(kept, other, dice) }
  }

  if self == :send { return :send }

  // A tie goes to the higher number.
  var best = wave_of(dice, dice[0])
  for at, die in dice {
    invariant dice.has(best.face) and best == wave_of(dice, best.face)
    invariant every other in dice[..at] { @keeps_before(best.face, other, dice) }

    wave = wave_of(dice, die)
    if (@liking(wave), wave.face) > (@liking(best), best.face) { best = wave }
  }

  :keep(best.face)
}

// The other number doesn't suit the habit better, or as well if it's the higher of the two.
spec fn Habit.keeps_before(self, kept: Face, other: Face, dice: Dice) -> Bool {
  if other > kept { @prefers(kept, other, dice) } else { not @prefers(other, kept, dice) }
}

spec fn Habit.prefers(self, one: Face, other: Face, dice: Dice) -> Bool {
  match self {
    :send => false
    :biggest_set => dice.count(die => die == one) > dice.count(die => die == other)
    :tallest_wave => wave_of(dice, one).height() > wave_of(dice, other).height()
    :nearest(face) => max(one - face, face - one) < max(other - face, face - other)
  }
}

fn Habit.liking(self, wave: Wave) -> Int {
  match self {
    :send => 0
    :biggest_set => wave.size
    :tallest_wave => wave.height()
    :nearest(face) => -(wave.face - face).abs()
  }
}

// "Keep 2s, or the nearest", and the same for 3s, 4s or 5s, needs a lesson in which that very
// number was kept. The other five habits name no number.
pub spec fn Habit.is_allowed_by(self, lessons: [Move]) -> Bool {
  match self {
    :nearest(face) if 2 <= face <= 5 => lessons.any(lesson => lesson.choice == :keep(face))
    else => true
  }
}

// Whether this one lesson is enough to allow the habit.
pub fn Habit.may_come_from(self, lesson: Move) -> Bool {
  :nearest(face) = self else return true
  face == 1 or face == 6 or lesson.choice == :keep(face)
}

// Whether this habit would have made the very choice that was made.
pub fn Habit.fits(self, lesson: Move) -> Bool {
  claim never panics

  @choose(lesson.situation.dice) == lesson.choice
}
