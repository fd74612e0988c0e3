import test_tabs { css, open_tab }
import ./driving { dice, keep, open_sea, push, send, text_of }

with test_tabs

test "the page opens on a floe, even from a link that names no sea" {
  tab = open_tab(each("/", "/?sea=0", "/?sea=krill"))
  expect tab.name_of(css("canvas")).starts_with("A floe with")
}

test "a first hunt goes as README.md shows" {
  tab = open_sea(3)
  expect dice(tab) == "6 2 6 5 4 5"
  tab.click("Die 1: 6")
  push(tab, "Roll the other 4")
  expect dice(tab) == "6 1 6 1 6 5"
  expect text_of(tab, "#speech") == "Oh! So that's how it's done. Here I'd keep three 6s."
  push(tab, "Send three 6s for 6 fish")
  expect text_of(tab, "#news") == "A wave of 18 washes off 6 of 11 fish."
  expect tab.texts(css(".node"))
    == ["Is the next roll safe?", "yes Keep the biggest set", "no Send the wave"]
  push(tab, "Next floe")
  keep(tab, 6)
  expect dice(tab) == "2 5 2 6 5 6"
  expect text_of(tab, "#speech") == "Just what I'd have done. Here I'd send the wave."
}

test "nothing can be rolled until a number is picked, and a pick takes its whole set" {
  tab = open_sea(3)
  expect tab.name_of(css("canvas"))
    == "A floe with 2 fish at height 9, 4 fish at height 14, 5 fish at height 22."
      + " Its ice is thin, so 4 alike tip it."
  expect dice(tab) == "6 2 6 5 4 5" and tab.is_disabled("Roll the others")
  tab.click("Die 4: 5")
  expect tab.count(css(".dice [aria-pressed=true]")) == 2
  expect text_of(tab, "#news")
    == "Keeping two 5s: a 52% chance of another. A miss is safe."
      + " Sending takes the best wave, whatever is picked."
  expect text_of(tab, ".buttons button") == "Roll the other 4 | Send two 6s for 2 fish"
}

test "the wave catches what its button promised" {
  tab = open_sea(3)
  keep(tab, 6)
  expect dice(tab) == "6 1 6 1 6 5" and tab.is_visible("2 rolls left")
  push(tab, "Send three 6s for 6 fish")
  expect text_of(tab, "#news") == "A wave of 18 washes off 6 of 11 fish."
  push(tab, "Next floe")
  expect dice(tab) == "2 5 1 6 4 6" and tab.is_disabled("Roll the others")
}

test "a risky roll says so, and loses the floe if it misses" {
  tab = open_sea(3)
  expect text_of(tab, ".rolls li") == "safe | risky | risky"
  expect text_of(tab, ".rolls .next") == "safe"
  keep(tab, 5)
  expect text_of(tab, ".rolls .next") == "risky"
  expect text_of(tab, "#news")
    == "Keeping three 5s: a 42% chance of another. A miss loses the whole floe."
  push(tab, "Risk the other 3")
  expect text_of(tab, "#news") == "No new 5. The wave collapses, and the fish get away."
}

test "the last roll sends the wave, and enough alike tip the floe" {
  tab = open_sea(3)
  for face in [5, 6, 6] { keep(tab, face) }
  expect text_of(tab, "#news") == "That was the last roll. A wave of 18 washes off 6 of 11 fish."
  other = open_sea(1)
  send(other)
  push(other, "Replace it")
  expect text_of(other, "#news") == "The floe tips over! All 8 fish slide off."
}

test "clicking at random breaks nothing" {
  set_time_limit(120s)
  open_sea(3).run_random_steps(40)
}
