import test_tabs { BrowserTab, css, open_blank_tab, wait }
import ../driving {
  choose, dice, new_game, open_game, open_sea, open_water, play, saved_text, text_of,
}
import ../rules/samples { played_out, taught_to_send }

with test_tabs

fn bests(tab: BrowserTab) -> List<Text> {
  Water.all.map(water => text_of(tab, ".{water.name} .best"))
}

test "New game and the help each have a line on every water" {
  lines = [
    ("The Open Sea", "Tall waves reach the fish, and enough alike tip the ice."),
    ("The Glacier", "Its ice never tips, so only height counts."),
    ("The Reef", "A wave taller than 16 breaks, and catches nothing."),
    ("The Crossing", "Glacier and Reef floes take turns, Glacier first."),
  ]
  tab = open_sea(3)
  tab.click("New game")
  expect tab.texts(css(".waters button")) == lines.map(((name, twist)) => "{name} {twist}")
  tab.click("Cancel")
  tab.click("How to play")
  expect tab.texts(css("#twists li")) == lines.map(((name, twist)) => "{name}. {twist}")
}

test "choosing a water starts a random sea there, which outlasts a reload" {
  water = each(Water.all)
  tab = open_water(3, :reef)
  new_game(tab, water)
  sea = text_of(tab, ".sea")
  expect sea != "Sea 3" and tab.count(css("dialog")) == 0
  tab.reload()
  expect text_of(tab, "#water, .sea") == "The {water.title} | {sea}"
}

test "Teach a new calf offers the waters, and backing out leaves the report" {
  tab = open_game(played_out(taught_to_send(1, :reef)))
  wait(1s)
  tab.click("Teach a new calf")
  expect bests(tab) == ["", "", "Your best: 21", ""]
  tab.press("escape")
  expect text_of(tab, ".results h2 b") == "21 fish"
  tab.click("Teach a new calf")
  choose(tab, :glacier)
  expect text_of(tab, "#water, #caption") == "The Glacier | Your hunt 1 of 10"
}

test "an old best belongs to the Open Sea, and backing out of New game changes nothing" {
  save_without_a_water = `{"sea":3,"steps":[{"choose":{"keep":6}}]}`
  tab = open_blank_tab()
  tab.store(:local, "game", save_without_a_water)
  tab.store(:local, "best", "90")
  tab.visit("/?water=reef")
  tab.set_frame_rate(2)
  tab.press("1")
  before = tab.screen()
  tab.click("New game")
  expect bests(tab) == ["Your best: 90", "", "", ""]

  // The keys don't play behind the dialog.
  tab.press("s")
  match each("escape", "cancel", "decline") {
    "escape" => tab.press("escape")
    "cancel" => tab.click("Cancel")
    else => {
      choose(tab, :glacier)
      tab.click("Keep playing")
    }
  }

  expect text_of(tab, "#water") == "The Open Sea" and dice(tab) == "6 1 6 1 6 5"
  expect tab.screen() == before and saved_text(tab) == save_without_a_water
}

test "a game in each water leaves four best scores" {
  set_time_limit(480s)
  tab = open_blank_tab()
  for (query, score, average) in [
    ("", 42, 20), ("&water=glacier", 42, 17), ("&water=reef", 21, 15), ("&water=crossing", 37, 16),
  ] {
    tab.visit("/?sea=1{query}")
    tab.set_frame_rate(2)
    play(tab, "S ".repeat(10))
    tab.click("Skip to end")
    expect text_of(tab, ".results h2") == "Together you caught {score} fish. Your best yet!"
    expect text_of(tab, "#report b") == "{average} fish"
  }

  tab.click("New game")
  expect bests(tab) == ["Your best: 42", "Your best: 42", "Your best: 21", "Your best: 37"]
}
