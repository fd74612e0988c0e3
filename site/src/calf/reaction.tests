import ../rules/samples { lesson }

test "the calf's reaction says whether its old tree and its new one fit the lesson" {
  sent = lesson([6, 6, 1, 2, 3, 4], 0, :send)
  (sends, keeps) = (Tree.rule(:send), Tree.rule(:biggest_set))
  expect react(none, sends, sent) == :first
  expect react(sends, sends, sent) == :agrees
  expect react(keeps, sends, sent) == :learns
  expect react(keeps, keeps, sent) == :puzzled
}

test "each reaction has its own words" {
  expect Reaction.first.words == "Oh! So that's how it's done."
  expect Reaction.agrees.words == "Just what I'd have done."
  expect Reaction.learns.words == "That surprised me! I've changed my tree to fit."
  expect Reaction.puzzled.words == "Huh? That one doesn't fit with the rest."
}
