test "each habit picks its own set from the same dice" {
  dice: Dice = [2, 5, 2, 6, 5, 2]
  expect Habit.send.choose(dice) == :send
  expect Habit.biggest_set.choose(dice) == :keep(2)
  expect Habit.tallest_wave.choose(dice) == :keep(5)
  expect Habit.nearest(6).choose(dice) == :keep(6)
}

test "a habit whose number wasn't rolled keeps the nearest one that was" {
  expect Habit.nearest(1).choose([2, 5, 2, 6, 5, 2]) == :keep(2)
  expect Habit.nearest(4).choose([2, 5, 2, 6, 5, 2]) == :keep(5)
}

test "a tie goes to the higher number" {
  expect Habit.biggest_set.choose([1, 1, 4, 4, 3, 3]) == :keep(4)
  expect Habit.tallest_wave.choose([3, 3, 6, 2, 2, 2]) == :keep(6)
  expect Habit.nearest(3).choose([2, 4, 2, 6, 6, 6]) == :keep(4)
}

test "whatever the player keeps, some habit does the same" (dice: Dice) {
  for die in dice { expect habits.any(habit => habit.choose(dice) == :keep(die)) }
}
