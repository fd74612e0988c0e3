import ../rules/samples { careful, played_out, taught_by, taught_carefully, taught_to_send }

const shrewd: Tree =
  :ask(:is_safe, :rule(:biggest_set), :ask(:has_four_fish, :rule(:send), :rule(:tallest_wave)))

test "a calf that learned its lessons exactly does as well as its teacher on the same dice" {
  expect catch_alone(careful, 3, :open_sea, 10) == taught_carefully(3).caught_by(:player)
}

// A separate simulation, with other dice, gave 19.4, 47.1 and 56.2.
test "better lessons earn a better rank" {
  expect [Tree.rule(:send), careful, shrewd].map(tree => skill(tree, :open_sea)) == [20, 47, 55]
  expect [0, 29, 30, 43, 44, 50, 51, 55, 56].map(average => Int(rank_for(average, :open_sea)))
    == [0, 0, 1, 1, 2, 2, 3, 3, 4]
}

test "the top rank can be taught in ten hunts" {
  teacher: Tree =
    :ask(:is_safe, :rule(:biggest_set), :ask(:has_four_fish, :rule(:send), :rule(:biggest_set)))
  game = taught_by(3, :open_sea, so_far => teacher.decide(so_far.hunt.now).choice)
  expect game.tree.map(tree => rank_for(skill(tree, :open_sea), :open_sea)) == Rank.pod_leader
}

test "each water's ranks start at its own averages" {
  (water, starts) = each(
    (Water.glacier, [25, 36, 42, 46]),
    (Water.reef, [21, 31, 35, 39]),
    (Water.crossing, [22, 33, 38, 42]),
  )
  expect starts.map(average => Int(rank_for(average, water))) == [1, 2, 3, 4]
  expect starts.map(average => Int(rank_for(average - 1, water))) == [0, 1, 2, 3]
}

test "sending at once in sea 1 scores and averages differently from water to water" {
  games = Water.all.map(water => played_out(taught_to_send(1, water)))
  expect games.map(game => game.score()) == [42, 42, 21, 37]
  expect games.filter_map(game => game.tree.map(tree => skill(tree, game.water)))
    == [20, 17, 15, 16]
}
