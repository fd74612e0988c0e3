import ./samples { played_out, taught_by_whim, taught_carefully }
import ./sea { sea_count }

test "a game has ten hunts in each half, and the score counts each once" (sea: Sea) {
  game = played_out(taught_carefully(sea))
  expect game.hunts_by(:player).size == 10 and game.hunts_by(:calf).size == 10
  hunts = game.hunts_by(:player) + game.hunts_by(:calf)
  for index, hunt in hunts { expect hunt.now.floe == hunt_in(sea, index).now.floe }
  expect game.score() == hunts.sum(hunt => hunt.caught())
  expect game.lessons == hunts[..10].flat_map(hunt => hunt.moves)
}

// A hunt that opens with six alike has no choice in it, and ten of those would teach nothing.
test "in every sea, the calf gets a lesson before it has to hunt" {
  for number in 1..=sea_count {
    expect [0, 1, 2].any(index => not hunt_in(number, index).is_over())
  }
}

test "each hunter has to wait for their own half" {
  var game = Game(1)
  expect game.apply(:choose(:keep(game.hunt.now.dice[0])))
  expect not game.apply(:let_calf_choose)
  game = taught_carefully(1)
  expect not game.apply(:choose(:send))
}

test "a hunt can't be skipped, and a finished game takes no more steps" {
  var game = Game(1)
  expect not game.apply(:swim_on)
  game = played_out(taught_carefully(1))
  expect not game.apply(each(:swim_on, :let_calf_choose, :choose(:send)))
}

test "a game's steps play back to the same game" (sea: Sea, steps: List<Step>) {
  game = replay(sea, steps)
  expect replay(sea, game.steps) == game
}

test "a whole game plays back the same, from wherever it was saved" {
  whole = played_out(taught_by_whim(each(1..=3)))
  var game = Game(whole.sea)
  for step in whole.steps {
    expect game.apply(step)
    expect replay(game.sea, game.steps) == game
  }

  expect game == whole
}

// Only a game's steps are saved. So if these totals change, then so do the floes, dice, trees or
// scores of games that people have saved and shared.
test "a hundred games come out as they were recorded" {
  games = List.filled_by(100, i => played_out(taught_by_whim(i + 1)))
  expect games.sum(game => game.caught_by(:player)) == 2089
  expect games.sum(game => game.caught_by(:calf)) == 2151
  expect games.sum(game => game.sea * game.score()) == 218_586

  // In the first version, five of them had a rule that isn't allowed. This is its total for the
  // rest.
  unchanged = games.filter(game => game.sea is not 11 | 14 | 25 | 53 | 98)
  expect unchanged.sum(game => game.sea * game.score()) == 208_610
}
