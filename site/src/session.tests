// What a yes gives up, with one tab or two.
import test_tabs { BrowserTab, css, wait }
import ./driving {
  crossing_best, dice, expect_hunt_7_again, expect_saved, keep, new_game, one_wave_sent, open_game,
  open_hunting_pair, open_sea, open_unsaved_try, open_water, push, save_elsewhere, saved_text, send,
  teach_again_from, text_of, whereabouts,
}
import ./rules/samples { misled_in_hunt_7, played_out }

with test_tabs

const sea_3_sent = "The Open Sea | Sea 3 | Your hunt 1 of 10 | 2"

test "going back to the saved game asks before it drops a try, but not a game with no lesson" {
  set_time_limit(120s)
  tab = open_unsaved_try()
  push(tab, "Go back to it")
  expect tab.is_visible("Leave this game?")
  push(tab, "Keep playing")
  expect whereabouts(tab) == "The Crossing | Sea 9 | Your hunt 7 of 10 | 48"
  expect dice(tab) == "4 1 1 2 3 6"

  push(tab, "Go back to it")
  push(tab, "Leave it")
  expect whereabouts(tab) == sea_3_sent

  tab.visit("/?sea=9&water=reef")
  push(tab, "Go back to it")
  expect whereabouts(tab) == sea_3_sent and tab.count(css("dialog")) == 0
}

test "backing out of Go back to it changes nothing, though a calf that was hunting stays paused" {
  tab = open_game(misled_in_hunt_7())
  save_elsewhere(tab, one_wave_sent(3))
  (screen, stored) = (tab.screen(), saved_text(tab))
  tab.click("Let the calf hunt")
  tab.click("Go back to it")
  if each(true, false) { tab.press("escape") } else { tab.click("Keep playing") }
  wait(3s)
  expect tab.screen() == screen and saved_text(tab) == stored
}

test "going back to the saved game asks nothing if the one on the table is finished" {
  tab = open_game(played_out(misled_in_hunt_7()))
  save_elsewhere(tab, one_wave_sent(3))
  push(tab, "Go back to it")
  expect whereabouts(tab) == sea_3_sent and tab.count(css("dialog")) == 0
}

test "a yes to teach an unsaved try again leaves the saved game alone" {
  set_time_limit(120s)
  tab = open_unsaved_try()
  teach_again_from(tab, 4)
  push(tab, "Teach again")
  expect whereabouts(tab) == "The Crossing | Sea 9 | Your hunt 4 of 10 | 20"
  expect dice(tab) == "1 6 4 3 2 2" and tab.has_text(css("#other-game"), "isn't saved")
  expect saved_text(tab) == `{"sea":3,"water":"open_sea","steps":[{"choose":"send"}]}`
}

test "a yes to teach again starts the try in both tabs, however far the calf got meanwhile" {
  set_time_limit(240s)
  (first, second) = open_hunting_pair()
  teach_again_from(second, 7)
  is_skipped = each(false, true)
  if is_skipped { first.click("Skip to end") }
  wait(3s)
  push(second, "Teach again")
  for tab in [first, second] { expect_hunt_7_again(tab) }
  wait(5s)
  for tab in [first, second] {
    expect_hunt_7_again(tab)
    tab.reload()
    expect_hunt_7_again(tab)
  }

  expect crossing_best(second) == if is_skipped { "Your best: 90" } else { "" }
}

const lapse = "Nothing happened, because the game changed in another tab."

test "a yes lapses if another tab made a choice meanwhile, and the page says why" {
  set_time_limit(120s)
  first = open_game(misled_in_hunt_7(hunts: 8))
  second = open_water(9, :crossing)
  teach_again_from(second, 7)
  keep(first, 6)
  push(second, "Teach again")
  for tab in [first, second] {
    expect whereabouts(tab) == "The Crossing | Sea 9 | Your hunt 9 of 10 | 50"
    expect dice(tab) == "6 4 6 4 3 6"
  }

  expect second.is_visible(lapse) and not first.is_visible(lapse)
}

type Question = teach_again | start_over | replace_it | go_back

// Opens a question about the game that's saved, or about going back to it, and returns the button
// that says yes.
fn bring_up(tab: BrowserTab, question: Question, saved: Game) -> Str {
  match question {
    :teach_again => {
      teach_again_from(tab, 7)
      "Teach again"
    }
    :start_over => {
      new_game(tab, :reef)
      "Start over"
    }
    :replace_it => {
      tab.visit("/?sea=3")
      send(tab)
      "Replace it"
    }
    :go_back => {
      save_elsewhere(tab, one_wave_sent(3))
      tab.reload()
      save_elsewhere(tab, Saved.of(saved))
      tab.click("Go back to it")
      "Leave it"
    }
  }
}

test "no yes is undone by the steps that another tab's calf takes, heard or not" {
  set_time_limit(480s)
  question = each(Question.all)
  taught = misled_in_hunt_7()
  tab = open_game(taught)
  yes = bring_up(tab, question, taught)
  steps = played_out(taught).steps
  (taken, is_heard) = each(
    (taught.steps.size + 1, false),
    (steps.size - 1, true),
    (steps.size, true),
    (steps.size, false),
  )
  save_elsewhere(tab, Saved { ..Saved.of(taught), steps: steps[..taken] }, is_heard: is_heard)
  push(tab, yes)
  shown = whereabouts(tab)
  match question {
    :teach_again => expect_hunt_7_again(tab)
    :start_over => expect shown.starts_with("The Reef")
    :replace_it => expect shown == sea_3_sent
    :go_back => expect shown.starts_with("The Crossing | Sea 9")
  }

  expect tab.count(css("#other-game")) == 0 and not tab.is_visible(lapse)
  tab.visit("/")
  expect whereabouts(tab) == shown
}

test "a yes never gives up a new try or a choice that another tab made meanwhile" {
  set_time_limit(480s)
  question = each(Question.teach_again, Question.start_over, Question.replace_it)
  taught = misled_in_hunt_7(hunts: 8)
  tab = open_game(taught)
  yes = bring_up(tab, question, taught)
  steps = each(taught.taught_again_from(3).steps, taught.steps + [Step.choose(:keep(6))])
  theirs = Saved { ..Saved.of(taught), steps }
  save_elsewhere(tab, theirs)
  push(tab, yes)
  expect_saved(tab, theirs)
  expect tab.is_visible(if question == :replace_it { "Go back to it" } else { lapse })
}

test "a yes gives up a game whose last choices couldn't be saved" {
  tab = open_sea(3)
  keep(tab, 6)
  tab.set_storage_full(true)
  send(tab)
  tab.set_storage_full(false)
  new_game(tab, :reef)
  push(tab, "Start over")
  tab.reload()
  expect text_of(tab, "#water") == "The Reef"
}

fn expect_asked(tab: BrowserTab, title: Str, detail: Str, buttons: Str, is_red: Bool) {
  expect text_of(tab, "dialog h2, dialog p, dialog button") == "{title} | {detail} | {buttons}"
  expect tab.count(css("dialog button:last-child.danger")) == if is_red { 1 } else { 0 }
}

test "each of the four questions has its own words, and a yes to go back can lapse" {
  set_time_limit(240s)
  first = open_sea(3)
  send(first)
  new_game(first, :glacier)
  expect_asked(
    first,
    "Leave this game?",
    "You'll start again in the Glacier, with a calf that knows nothing.",
    "Keep playing | Start over",
    is_red: false,
  )
  push(first, "Keep playing")

  teach_again_from(first, 1)
  expect_asked(
    first,
    "Teach again from your hunt 1?",
    "This game isn't over. You'll lose that hunt and any later ones.",
    "Keep playing | Teach again",
    is_red: true,
  )
  push(first, "Keep playing")

  second = open_sea(1)
  send(second)
  expect_asked(
    second,
    "Replace your saved game?",
    "This browser keeps one game, so playing here loses the one that you haven't finished.",
    "Keep it | Replace it",
    is_red: true,
  )
  push(second, "Replace it")

  push(first, "Go back to it")
  expect_asked(
    first,
    "Leave this game?",
    "It isn't saved, so you'll lose it if you go back to the other one.",
    "Keep playing | Leave it",
    is_red: true,
  )

  second.visit("/?sea=3")
  keep(second, 6)
  push(second, "Replace it")
  push(first, "Leave it")
  expect first.is_visible(lapse)
  expect dice(first) == "6 1 6 1 6 5" and dice(second) == "6 1 6 1 6 5"
}
