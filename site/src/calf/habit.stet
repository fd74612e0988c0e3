// The things that a calf can learn to do. A habit makes a choice from any dice.
import ../rules/dice { Dice, Face, Wave, wave_of }
import ../rules/hunt { Choice, Move }

// `nearest(6)` keeps the highest number that was rolled, and `nearest(1)` the lowest.
pub type Habit = send | biggest_set | tallest_wave | nearest(Face)

// When several habits fit the lessons equally well, the calf takes the first of them.
pub const habits: [Habit; 9] = [
  :send, :biggest_set, :tallest_wave,
  :nearest(6), :nearest(1), :nearest(5), :nearest(4), :nearest(3), :nearest(2),
]

pub fn Habit.choose(self, dice: Dice) -> Choice {
  claim (result == :send) == (self == :send)
  claim if result is :keep(face) { dice.has(face) }
  claim if self is :nearest(face) and dice.has(face) { result == :keep(face) }

  if self == :send { return :send }

  // A tie goes to the higher number.
  var best = wave_of(dice, dice[0])
  for die in dice {
    wave = wave_of(dice, die)
    if (@liking(wave), wave.face) > (@liking(best), best.face) { best = wave }
  }

  :keep(best.face)
}

fn Habit.liking(self, wave: Wave) -> Int {
  match self {
    :send => 0
    :biggest_set => wave.size
    :tallest_wave => wave.height()
    :nearest(face) => -(wave.face - face).abs()
  }
}

// Whether this habit would have made the very choice that was made.
pub fn Habit.fits(self, lesson: Move) -> Bool { @choose(lesson.situation.dice) == lesson.choice }
