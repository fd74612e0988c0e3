// When the page asks before a game is given up, and what comes of a yes or a no.
import test_tabs { BrowserTab, css, wait }
import ./driving {
  catches, crossing_best, dice, expect_hunt_7_again, expect_saved, keep, new_game, one_wave_sent,
  open_game, open_hunting_pair, open_sea, open_unsaved_try, open_water, push, save_elsewhere,
  saved_text, send, sixes_kept_in_sea_3, teach_again_from, text_of, whereabouts,
}
import ./rules/game { Game, Step, replay }
import ./rules/samples { misled_in_hunt_7, played_out, taught_carefully }
import ./saving { Saved }

with test_tabs

const sea_3_sent = "The Open Sea | Sea 3 | Your hunt 1 of 10 | 2"

const lapse = "Nothing happened, because the game changed in another tab."

fn expect_asked(tab: BrowserTab, title: Str, detail: Str, buttons: Str, is_red: Bool) {
  expect text_of(tab, "dialog h2, dialog p, dialog button") == "{title} | {detail} | {buttons}"
  expect tab.count(css("dialog button:last-child.danger")) == if is_red { 1 } else { 0 }
}

test "each of the four questions has its own words, and a yes to go back can lapse" {
  set_time_limit(240s)
  first = open_sea(3)
  send(first)
  new_game(first, :glacier)
  expect_asked(
    first,
    "Leave this game?",
    "You'll start again in the Glacier, with a calf that knows nothing.",
    "Keep playing | Start over",
    is_red: false,
  )
  push(first, "Keep playing")

  teach_again_from(first, 1)
  expect_asked(
    first,
    "Teach again from your hunt 1?",
    "This game isn't over. You'll lose that hunt and any later ones.",
    "Keep playing | Teach again",
    is_red: true,
  )
  push(first, "Keep playing")

  second = open_sea(1)
  send(second)
  expect_asked(
    second,
    "Replace your saved game?",
    "This browser keeps one game, so playing here loses the one that you haven't finished.",
    "Keep it | Replace it",
    is_red: true,
  )
  push(second, "Replace it")

  push(first, "Go back to it")
  expect_asked(
    first,
    "Leave this game?",
    "It isn't saved, so you'll lose it if you go back to the other one.",
    "Keep playing | Leave it",
    is_red: true,
  )

  second.visit("/?sea=3")
  keep(second, 6)
  push(second, "Replace it")
  push(first, "Leave it")
  expect first.is_visible(lapse)
  expect dice(first) == "6 1 6 1 6 5" and dice(second) == "6 1 6 1 6 5"
}

// Replacing the saved game.

fn open_link_over_saved_game() -> BrowserTab {
  tab = open_game(replay(3, :open_sea, [:choose(:keep(6))]))
  expect tab.count(css("#other-game")) == 0
  tab.visit("/?sea=1")
  tab
}

test "a move in a linked sea doesn't lose the saved game without asking" {
  tab = open_sea(3)
  keep(tab, 6)
  tab.visit("/?sea=1")
  send(tab)
  tab.visit("/")
  expect dice(tab) == "6 1 6 1 6 5"
}

test "a player who keeps the saved game makes no move, and can go back to it" {
  tab = open_link_over_saved_game()
  expect tab.has_text(css("#other-game"), "one under way in sea 3 in the Open Sea.")
  send(tab)
  tab.click("Keep it")
  expect text_of(tab, "#score") == "0 fish in all" and tab.count(css(".node")) == 0
  tab.click("Go back to it")
  expect dice(tab) == "6 1 6 1 6 5" and tab.count(css("#other-game")) == 0
  tab.reload()
  expect dice(tab) == "6 1 6 1 6 5"
}

test "a player who replaces the saved game makes that move, and is asked only once" {
  tab = open_link_over_saved_game()
  is_full = each(false, true)
  tab.set_storage_full(is_full)
  send(tab)
  push(tab, "Replace it")
  expect text_of(tab, "#score") == "8 fish in all" and tab.count(css("#other-game")) == 0
  push(tab, "Next floe")
  expect text_of(tab, "#caption") == "Your hunt 2 of 10"
  tab.visit("/")
  expect text_of(tab, ".sea") == if is_full { "Sea 3" } else { "Sea 1" }
}

test "a finished game makes room without a question" {
  tab = open_game(played_out(taught_carefully(3)))
  tab.visit("/?sea=1")
  send(tab)
  expect saved_text(tab) == `{"sea":1,"water":"open_sea","steps":[{"choose":"send"}]}`
}

test "no control saves over a game from another tab unasked, whether or not this tab has heard of it" {
  set_time_limit(240s)
  taught = taught_carefully(1)
  tab = open_game(each(Game(1, :open_sea), taught, played_out(taught)))
  other = sixes_kept_in_sea_3
  save_elsewhere(tab, other, is_heard: each(true, false))
  for control in ["6", "r", "s", "n", "p", "Skip to end", "New game", "s"] {
    if control.size == 1 {
      tab.press(control)
    } else if control == "New game" {
      new_game(tab, :reef)
    } else if tab.is_visible(control) {
      tab.click(control)
    }

    wait(450ms)
    tab.press("escape")
    expect_saved(tab, other)
  }
}

test "a new try doesn't save over another game that's under way, until the player says so" {
  tab = open_game(played_out(misled_in_hunt_7()))
  other = sixes_kept_in_sea_3
  save_elsewhere(tab, other, is_heard: each(true, false))
  teach_again_from(tab, 7)
  expect text_of(tab, "#caption") == "Your hunt 7 of 10" and tab.is_visible("Go back to it")
  send(tab)
  expect_saved(tab, other)
  push(tab, "Replace it")
  tab.reload()
  expect catches(tab, ".player") == "12 0 8 14 7 7 0"
}

// Going back to the saved game.

test "going back to the saved game asks before it drops a try, but not a game with no lesson" {
  set_time_limit(120s)
  tab = open_unsaved_try()
  push(tab, "Go back to it")
  expect tab.is_visible("Leave this game?")
  push(tab, "Keep playing")
  expect whereabouts(tab) == "The Crossing | Sea 9 | Your hunt 7 of 10 | 48"
  expect dice(tab) == "4 1 1 2 3 6"

  push(tab, "Go back to it")
  push(tab, "Leave it")
  expect whereabouts(tab) == sea_3_sent

  tab.visit("/?sea=9&water=reef")
  push(tab, "Go back to it")
  expect whereabouts(tab) == sea_3_sent and tab.count(css("dialog")) == 0
}

test "backing out of Go back to it changes nothing, though a calf that was hunting stays paused" {
  tab = open_game(misled_in_hunt_7())
  save_elsewhere(tab, one_wave_sent(3))
  (screen, stored) = (tab.screen(), saved_text(tab))
  tab.click("Let the calf hunt")
  tab.click("Go back to it")
  if each(true, false) { tab.press("escape") } else { tab.click("Keep playing") }
  wait(3s)
  expect tab.screen() == screen and saved_text(tab) == stored
}

test "going back to the saved game asks nothing if the one on the table is finished" {
  tab = open_game(played_out(misled_in_hunt_7()))
  save_elsewhere(tab, one_wave_sent(3))
  push(tab, "Go back to it")
  expect whereabouts(tab) == sea_3_sent and tab.count(css("dialog")) == 0
}

test "going back to the saved game goes back to its water" {
  tab = open_game(replay(3, :glacier, [:choose(:keep(6))]))
  tab.visit("/?sea=3&water=reef")
  tab.click("Go back to it")
  expect text_of(tab, "#water") == "The Glacier" and tab.is_visible("Send three 6s for 6 fish")
}

// Starting a new game.

test "a new game asks first, and then brings a new calf that outlasts a reload" {
  tab = open_sea(3)
  keep(tab, 6)
  new_game(tab, :open_sea)
  tab.click("Keep playing")
  expect tab.count(css(".node")) == 1
  new_game(tab, :open_sea)
  push(tab, "Start over")
  fresh = dice(tab)
  expect tab.count(css(".node")) == 0 and tab.is_disabled("Roll the others")
  tab.reload()
  expect dice(tab) == fresh and not tab.is_visible("Sea 3")
}

test "a game that's under way gives way to the chosen water after a yes" {
  tab = open_sea(3)
  keep(tab, 6)
  new_game(tab, :crossing)
  push(tab, "Start over")
  tab.reload()
  expect text_of(tab, "#water") == "The Crossing" and tab.count(css(".node")) == 0
}

test "a yes gives up a game whose last choices couldn't be saved" {
  tab = open_sea(3)
  keep(tab, 6)
  tab.set_storage_full(true)
  send(tab)
  tab.set_storage_full(false)
  new_game(tab, :reef)
  push(tab, "Start over")
  tab.reload()
  expect text_of(tab, "#water") == "The Reef"
}

// Teaching again.

test "a game that's under way is taught again only after a yes" {
  set_time_limit(120s)
  game = misled_in_hunt_7()
  tab = open_game(each(game, replay(9, :crossing, game.steps[..game.steps.size - 4])))
  tab.press("3")
  (screen, saved) = (tab.screen(), saved_text(tab))
  teach_again_from(tab, 7)
  expect tab.is_visible("Teach again from your hunt 7?") and tab.count(css(".moves")) == 0
  push(tab, "Keep playing")
  expect tab.screen() == screen and saved_text(tab) == saved

  teach_again_from(tab, 7)
  push(tab, "Teach again")
  expect_hunt_7_again(tab)
  tab.reload()
  expect_hunt_7_again(tab)
}

test "teaching again asks nothing if the game has no lesson to lose" {
  tab = open_sea(1064)
  if each(false, true) { push(tab, "Next floe") }
  teach_again_from(tab, 1)
  expect tab.count(css("dialog")) == 0 and text_of(tab, "#caption") == "Your hunt 1 of 10"
}

test "a yes to teach an unsaved try again leaves the saved game alone" {
  set_time_limit(120s)
  tab = open_unsaved_try()
  teach_again_from(tab, 4)
  push(tab, "Teach again")
  expect whereabouts(tab) == "The Crossing | Sea 9 | Your hunt 4 of 10 | 20"
  expect dice(tab) == "1 6 4 3 2 2" and tab.has_text(css("#other-game"), "isn't saved")
  expect saved_text(tab) == `{"sea":3,"water":"open_sea","steps":[{"choose":"send"}]}`
}

// While a question is open, another tab plays on.

test "a move isn't made on dice that changed while the player was being asked" {
  tab = open_link_over_saved_game()
  send(tab)
  save_elsewhere(tab, Saved { sea: 1, steps: [:choose(:send), :swim_on] })
  push(tab, "Replace it")
  expect text_of(tab, "#caption") == "Your hunt 2 of 10" and tab.count(css(".tree .dot")) == 1
}

test "a yes gives up only the game that was asked about" {
  tab = open_link_over_saved_game()
  third = one_wave_sent(6)
  send(tab)
  save_elsewhere(tab, third)
  push(tab, "Replace it")
  expect_saved(tab, third)
  new_game(tab, :open_sea)
  push(tab, "Start over")
  expect_saved(tab, third)
}

test "a yes doesn't clear a choice that another tab made while the player was being asked" {
  tab = open_game(replay(3, :open_sea, [:choose(:send), :swim_on]))
  ahead = Saved { sea: 3, steps: [:choose(:send), :swim_on, :choose(:send)] }
  teach_again_from(tab, 1)
  save_elsewhere(tab, ahead, is_heard: each(true, false))
  push(tab, "Teach again")
  expect_saved(tab, ahead)
  expect text_of(tab, "#caption") == "Your hunt 2 of 10"
}

test "a yes lapses if another tab made a choice meanwhile, and the page says why" {
  set_time_limit(120s)
  first = open_game(misled_in_hunt_7(hunts: 8))
  second = open_water(9, :crossing)
  teach_again_from(second, 7)
  keep(first, 6)
  push(second, "Teach again")
  for tab in [first, second] {
    expect whereabouts(tab) == "The Crossing | Sea 9 | Your hunt 9 of 10 | 50"
    expect dice(tab) == "6 4 6 4 3 6"
  }

  expect second.is_visible(lapse) and not first.is_visible(lapse)
}

test "a yes to teach again starts the try in both tabs, however far the calf got meanwhile" {
  set_time_limit(240s)
  (first, second) = open_hunting_pair()
  teach_again_from(second, 7)
  is_skipped = each(false, true)
  if is_skipped { first.click("Skip to end") }
  wait(3s)
  push(second, "Teach again")
  for tab in [first, second] { expect_hunt_7_again(tab) }
  wait(5s)
  for tab in [first, second] {
    expect_hunt_7_again(tab)
    tab.reload()
    expect_hunt_7_again(tab)
  }

  expect crossing_best(second) == if is_skipped { "Your best: 90" } else { "" }
}

type Question = teach_again | start_over | replace_it | go_back

// Opens a question about the game that's saved, or about going back to it, and returns the button
// that says yes.
fn bring_up(tab: BrowserTab, question: Question, saved: Game) -> Str {
  match question {
    :teach_again => {
      teach_again_from(tab, 7)
      "Teach again"
    }
    :start_over => {
      new_game(tab, :reef)
      "Start over"
    }
    :replace_it => {
      tab.visit("/?sea=3")
      send(tab)
      "Replace it"
    }
    :go_back => {
      save_elsewhere(tab, one_wave_sent(3))
      tab.reload()
      save_elsewhere(tab, Saved.of(saved))
      tab.click("Go back to it")
      "Leave it"
    }
  }
}

test "no yes is undone by the steps that another tab's calf takes, heard or not" {
  set_time_limit(480s)
  question = each(Question.all)
  taught = misled_in_hunt_7()
  tab = open_game(taught)
  yes = bring_up(tab, question, taught)
  steps = played_out(taught).steps
  (taken, is_heard) = each(
    (taught.steps.size + 1, false),
    (steps.size - 1, true),
    (steps.size, true),
    (steps.size, false),
  )
  save_elsewhere(tab, Saved { ..Saved.of(taught), steps: steps[..taken] }, is_heard: is_heard)
  push(tab, yes)
  shown = whereabouts(tab)
  match question {
    :teach_again => expect_hunt_7_again(tab)
    :start_over => expect shown.starts_with("The Reef")
    :replace_it => expect shown == sea_3_sent
    :go_back => expect shown.starts_with("The Crossing | Sea 9")
  }

  expect tab.count(css("#other-game")) == 0 and not tab.is_visible(lapse)
  tab.visit("/")
  expect whereabouts(tab) == shown
}

test "a yes never gives up a new try or a choice that another tab made meanwhile" {
  set_time_limit(480s)
  question = each(Question.teach_again, Question.start_over, Question.replace_it)
  taught = misled_in_hunt_7(hunts: 8)
  tab = open_game(taught)
  yes = bring_up(tab, question, taught)
  steps = each(taught.taught_again_from(3).steps, taught.steps + [Step.choose(:keep(6))])
  theirs = Saved { ..Saved.of(taught), steps }
  save_elsewhere(tab, theirs)
  push(tab, yes)
  expect_saved(tab, theirs)
  expect tab.is_visible(if question == :replace_it { "Go back to it" } else { lapse })
}
