import ../rules/samples { lesson }

test "the calf's reaction says whether its old tree and its new one fit the lesson" {
  sent = lesson([6, 6, 1, 2, 3, 4], 0, :send)
  (sends, keeps) = (Tree.rule(:send), Tree.rule(:biggest_set))
  expect react(none, sends, sent) == :first
  expect react(sends, sends, sent) == :agrees
  expect react(keeps, sends, sent) == :learns
  expect react(keeps, keeps, sent) == :puzzled
}
