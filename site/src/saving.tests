import test_tabs { css, open_blank_tab }
import ./calf/tree { Tree }
import ./driving { dice, keep, new_game, open_save, open_sea, push, send, text_of }
import ./rules/samples { played_out, taught_carefully }
import ./rules/sea { hunt_in }

with test_tabs

test "a reload comes back to the same dice and the same tree" {
  tab = open_sea(3)
  keep(tab, 5)
  keep(tab, 6)
  tree = text_of(tab, ".node")
  tab.visit(each("/?sea=3", "/"))
  expect dice(tab) == "4 4 4 1 6 6" and text_of(tab, ".node") == tree
}

test "a saved choice that couldn't have been made is no lesson" {
  text = each(`{"sea":3,"steps":[{"choose":{"keep":1}},"swim_on"]}`, "krill")
  tab = open_save(text, address: "/?sea=3")
  expect dice(tab) == "6 2 6 5 4 5" and tab.count(css(".node")) == 0
}

test "the game goes on when nothing can be saved" {
  tab = open_sea(3)
  tab.set_storage_full(true)
  keep(tab, 6)
  expect dice(tab) == "6 1 6 1 6 5"
}

test "the calf has something to say after a reload between hunts" {
  tab = open_sea(3)
  send(tab)
  tab.reload()
  expect text_of(tab, "#speech") == "I remember it all. What's next?"
}

// As the first version saved it. Several trees fit its lessons equally well, and they score
// differently.
const first_version_save = `{"sea":6,"steps":[`
  + `{"choose":{"keep":5}},{"choose":{"keep":6}},{"choose":"send"},"swim_on",`
  + `{"choose":"send"},"swim_on",`
  + `{"choose":{"keep":1}},{"choose":{"keep":3}},{"choose":{"keep":4}},"swim_on",`
  + `{"choose":{"keep":5}},{"choose":{"keep":5}},{"choose":{"keep":5}},"swim_on",`
  + `{"choose":"send"},"swim_on",`
  + `{"choose":{"keep":3}},{"choose":"send"},"swim_on",`
  + `{"choose":{"keep":5}},{"choose":"send"},"swim_on",`
  + `{"choose":{"keep":2}},{"choose":{"keep":6}},{"choose":{"keep":5}},"swim_on",`
  + `{"choose":{"keep":2}},{"choose":{"keep":4}},{"choose":{"keep":2}},"swim_on",`
  + `{"choose":{"keep":6}},{"choose":{"keep":6}},{"choose":"send"},"swim_on"]}`

test "a game that was saved by the first version has the same calf, and the same score" {
  tab = open_save(first_version_save)
  expect tab.texts(css(".node")) == [
    "Is the next roll safe?",
    "yes Keep 5s, or the nearest",
    "no Is any fish in reach?",
    "yes Could one more match add 4+ fish?",
    "yes Send the wave",
    "no Keep the highest number",
    "no Do 3+ dice match?",
    "yes Keep 3s, or the nearest",
    "no Keep 2s, or the nearest",
  ]
  tab.click("Skip to end")
  expect text_of(tab, ".subtotal") == "16 | 25"
  tab.reload()
  expect text_of(tab, ".results h2 b") == "41 fish"
}

// The first version saved this at the start of the calf's ninth hunt, with a rule that named 3s.
const first_eighteen_hunts = `{"sea":200,"steps":[{"choose":{"keep":2}},`
  + `{"choose":"send"},"swim_on",`.repeat(10)
  + `"let_calf_choose","swim_on",`.repeat(4)
  + `"let_calf_choose","let_calf_choose","swim_on",`
  + `"let_calf_choose","let_calf_choose","let_calf_choose","swim_on",`
  + `"let_calf_choose","let_calf_choose","swim_on",`
  + `"let_calf_choose","let_calf_choose","swim_on"`

// It ended with 41 fish.
const all_twenty_hunts = first_eighteen_hunts + `,"let_calf_choose","swim_on"`.repeat(2)

test "a finished game whose tree wasn't allowed is still finished, with the new tree's score" {
  tab = open_blank_tab()
  tab.store(:local, "game", all_twenty_hunts + "]}")
  tab.store(:local, "best", "41")
  tab.visit("/")
  expect text_of(tab, ".results h2") == "Together you caught 37 fish. Your best is 41."
  expect tab.stored(:local, "best") == "41"
}

test "a game whose tree wasn't allowed opens in the same hunt, and goes on being saved" {
  tab = open_save(first_eighteen_hunts + "]}")
  expect text_of(tab, "#caption") == "The calf's hunt 9 of 10"
  expect text_of(tab, "#score") == "33 fish in all" and tab.count(css("#other-game")) == 0
  tab.click("Skip to end")
  tab.reload()
  expect text_of(tab, ".results h2 b") == "37 fish"
}

// The game as it would have been saved, `taken` steps into the second half, by a version whose calf
// learned some other tree from these lessons.
fn saved_with(tree: Tree, taught: Game, taken: Int) -> Saved {
  var steps = List<Step>()
  for index in 10..20 {
    var hunt = hunt_in(taught.sea, :open_sea, index)
    while hunt.play(tree.decide(hunt.now).choice) { steps.push(:let_calf_choose) }
    steps.push(:swim_on)
  }

  Saved { sea: taught.sea, steps: taught.steps + steps[..min(taken, steps.size)] }
}

// Ten hunts take at most 40 steps.
type Taken = Int where 0 <= it <= 40

test "a game that was saved with any other tree opens in the same hunt, and can be saved again" (
  sea: Sea,
  tree: Tree,
  taken: Taken,
) {
  taught = taught_carefully(sea)
  saved = saved_with(tree, taught, taken)
  left_behind = saved.steps.count(step => step == :swim_on) - 10
  var game = opening_game(saved, none) else panic("a game was saved")
  expect game.hunts_by(:player) == taught.hunts_by(:player) and game.lessons == taught.lessons
  expect game.hunt_number() == min(left_behind + 1, 10)
  expect (game.phase == :finished) == (left_behind == 10)
  expect game.hunts_by(:calf)[..left_behind] == played_out(taught).hunts_by(:calf)[..left_behind]
  expect not saved.would_lose_progress_to(game)

  var given_up = copy saved
  expect given_up.record(Game(1, :open_sea), Saved.of(game)) succeeds

  var played_on = copy saved
  _ = game.apply(:let_calf_choose) or game.apply(:swim_on)
  played_on.record(game, none)
  expect opening_game(played_on, none) == game
}

test "a game that's behind the saved one can't replace it, even by one step of the calf's" {
  steps = played_out(taught_carefully(3)).steps
  var game = Game(3, :open_sea)
  for taken, step in steps[..steps.size - 1] {
    expect Saved { sea: 3, steps: steps[..taken + 1] }.would_lose_progress_to(game)
    expect game.apply(step)
  }
}

test "a newer game with no lesson lets a handover be saved, but not the calf's first step" {
  newer = Saved.of(Game(1, :reef))
  var game = taught_carefully(3), saved = copy newer
  expect newer.obstacle_to(game) == :superseded
  expect saved.record(game, none) succeeds

  saved = copy newer
  expect game.apply(:let_calf_choose)
  expect saved.record(game, none) fails InTheWay {}
}

test "a game that was saved with another tree can be given up for a new one" {
  tab = open_save(json.encode(saved_with(:rule(:send), taught_carefully(3), 5)))
  expect text_of(tab, "#caption") == "The calf's hunt 3 of 10"
  new_game(tab, :open_sea)
  push(tab, "Start over")
  tab.reload()
  expect text_of(tab, "#caption") == "Your hunt 1 of 10"
}

test "the same steps in another water can't replace a saved game, or give it up" {
  in_reef = Saved.of(replay(3, :reef, [:choose(:keep(6))]))
  further = replay(3, each(:open_sea, :glacier, :crossing), [:choose(:keep(6)), :choose(:send)])
  var saved = copy in_reef
  expect saved.record(further, each(none, Saved.of(further))) fails InTheWay {}
  expect saved == in_reef
}
