import ../rules/game { Game }
import ../rules/samples { taught_carefully }

const careful: Tree = :ask(:is_safe, :rule(:biggest_set), :rule(:send))

const shrewd: Tree =
  :ask(:is_safe, :rule(:biggest_set), :ask(:has_four_fish, :rule(:send), :rule(:tallest_wave)))

test "a calf that learned its lessons exactly does as well as its teacher on the same dice" {
  expect catch_alone(careful, 3, 10) == taught_carefully(3).caught_by(:player)
}

// A separate simulation, with other dice, gave 19.4, 47.1 and 56.2.
test "better lessons earn a better rank" {
  expect [Tree.rule(:send), careful, shrewd].map(tree => skill(tree)) == [20, 47, 55]
  expect [0, 29, 30, 43, 44, 50, 51, 55, 56].map(average => Int(rank_for(average)))
    == [0, 0, 1, 1, 2, 2, 3, 3, 4]
}

test "the top rank can be taught in ten hunts" {
  teacher: Tree =
    :ask(:is_safe, :rule(:biggest_set), :ask(:has_four_fish, :rule(:send), :rule(:biggest_set)))
  var game = Game(3)
  while game.phase == :teaching {
    choice = teacher.decide(game.hunt.now).choice
    expect game.apply(if game.hunt.is_over() { :swim_on } else { :choose(choice) })
  }

  expect game.tree.map(tree => rank_for(skill(tree))) == Rank.pod_leader
}
