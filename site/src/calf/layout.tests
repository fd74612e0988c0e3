import ../rules/hunt { Situation }

test "a question sits over its rules, and is joined to both of its sides" {
  tree: Tree =
    :ask(:is_safe, :ask(:is_ice_thin, :rule(:biggest_set), :rule(:tallest_wave)), :rule(:send))
  places =
    lay_out(tree).map(node => (node.branch.size, node.column, node.span(), node.parent_middle))
  expect places == [(0, 0, 3, 0), (1, 0, 2, 3), (2, 0, 1, 2), (2, 1, 1, 2), (1, 2, 1, 3)]
}

test "a decision lights one node in each row, down to the rule that chose" (
  tree: Tree,
  now: Situation,
) {
  decision = tree.decide(now)
  lit = lay_out(tree).filter(node => node.is_on(decision.branch))
  expect lit.map(node => node.branch.size) == List.filled_by(decision.branch.size + 1, row => row)
  expect lit.last()?.part == Tree.rule(decision.habit)
}
