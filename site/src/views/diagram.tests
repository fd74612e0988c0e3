import test_tabs { BoundingBox, BrowserTab, css, wait }
import ../driving { open_game, text_of }
import ../rules/game { Game }
import ../rules/hunt { Situation }
import ../rules/samples { played_out, taught_by_whim }

with test_tabs

// This sea's calf has five different rules, and uses them all in its first three hunts.
const sea = 121

data Shown { habit: Habit, rule: Text, reasons: Text, below_the_top: Text }

// Written by hand, from left to right.
const branches = [
  Shown {
    habit: :nearest(6),
    rule: "Keep the highest number",
    reasons: "Is the next roll safe? Yes. Is any fish in reach? Yes.",
    below_the_top: "yes Is any fish in reach? | yes Keep the highest number",
  },
  Shown {
    habit: :nearest(2),
    rule: "Keep 2s, or the nearest",
    reasons: "Is the next roll safe? Yes. Is any fish in reach? No.",
    below_the_top: "yes Is any fish in reach? | no Keep 2s, or the nearest",
  },
  Shown {
    habit: :send,
    rule: "Send the wave",
    reasons: "Is the next roll safe? No. Are 4+ fish in reach? Yes.",
    below_the_top: "no Are 4+ fish in reach? | yes Send the wave",
  },
  Shown {
    habit: :tallest_wave,
    rule: "Keep the tallest wave",
    reasons: "Is the next roll safe? No. Are 4+ fish in reach? No. Is there a pair of 5s or 6s? Yes.",
    below_the_top: "no Are 4+ fish in reach? | no Is there a pair of 5s or 6s? | yes Keep the tallest wave",
  },
  Shown {
    habit: :nearest(3),
    rule: "Keep 3s, or the nearest",
    reasons: "Is the next roll safe? No. Are 4+ fish in reach? No. Is there a pair of 5s or 6s? No.",
    below_the_top: "no Are 4+ fish in reach? | no Is there a pair of 5s or 6s? | no Keep 3s, or the nearest",
  },
]

fn branch_for(game: Game, now: Situation) -> Shown {
  habit = game.tree.map(tree => tree.decide(now).habit)
  branches.first_where(shown => shown.habit == habit) else panic("the tree has changed")
}

fn expect_lit(tab: BrowserTab, shown: Shown) {
  expect text_of(tab, "#speech small") == shown.reasons
  expect text_of(tab, ".node.lit") == "Is the next roll safe? | {shown.below_the_top}"
  expect text_of(tab, ".node[aria-current=true]") == text_of(tab, ".node.lit")

  // Each limb comes just before the node that it leads to.
  expect text_of(tab, ".limb.lit + .node") == shown.below_the_top
}

test "each decision's whole branch is spoken and lit, limbs and all, and nothing else is" {
  set_time_limit(120s)
  var game = taught_by_whim(sea), seen = Set<Text>()
  tab = open_game(game)
  while game.hunt_number() <= 3 {
    shown = branch_for(game, game.hunt.now)
    _ = seen.add(shown.rule)
    expect_lit(tab, shown)
    if shown.habit.choose(game.hunt.now.dice) is :keep(face) {
      kept = game.hunt.now.dice.count(die => die == face)
      expect tab.count(css(".dice .held")) == kept
      expect tab.count(css(".dice [aria-label$='{face}'] .held")) == kept
    }

    expect game.apply(:let_calf_choose)
    tab.click("Step")
    if game.hunt.is_over() {
      // The last decision stays up, whatever the dice show now.
      expect_lit(tab, shown)
      expect game.apply(:swim_on)
      tab.click("Step")
    }
  }

  expect seen.size == branches.size
}

test "a look back at the calf's hunt has each decision's whole branch" {
  set_time_limit(120s)
  game = played_out(taught_by_whim(sea))
  tab = open_game(game)
  for index, hunt in game.hunts_by(:calf)[..3] {
    tab.click(css(".calf li:nth-child({index + 1}) button"))
    expected = hunt.moves.map(move => branch_for(game, move.situation))
    expect tab.texts(css(".moves .why")) == expected.map(shown => "{shown.reasons} → {shown.rule}")
    tab.click("Close")
  }
}

test "each rule has its whole branch, and just the choices that were made on it" {
  set_time_limit(120s)
  game = taught_by_whim(sea)
  tab = open_game(game)
  expect tab.is_visible("4 of 4 questions used")
  for index, shown in branches {
    lessons = game.lessons.filter(lesson => branch_for(game, lesson.situation) == shown)
    fitted = lessons.count(lesson => shown.habit.fits(lesson))
    node = ".node:nth-child({index + 1} of :has(.rule))"
    expect tab.name_of(css("{node} .dots")) == "fits {fitted} of {lessons.size}"

    tab.click(css("{node} .rule"))
    expect text_of(tab, "#review-title") == shown.rule
    expect text_of(tab, ".summary")
      == "{shown.reasons} {words.meaning(shown.habit)} It learned that from these choices of yours."
    expect tab.count(css(".moves li")) == lessons.size
    expect tab.count(css(".moves .exception")) == lessons.size - fitted
    for row, lesson in lessons {
      expect tab.name_of(css(".moves li:nth-child({row + 1}) .small-dice"))
        == lesson.situation.dice.map(die => "{die}").join(" ")
    }

    tab.click("Close")
  }
}

fn middle(box: BoundingBox) -> F64 { box.x + box.width / 2.0 }

fn is_near(a: F64, b: F64) -> Bool { (a - b).abs() < 3.0 }

test "each limb is drawn from a question down to one of its two sides" {
  tab = open_game(taught_by_whim(sea))
  wait(1s)
  nodes = tab.bounding_boxes(css(".node"))
  limbs = tab.bounding_boxes(css(".limb path"))
  expect limbs.size == 8
  for index, parent in [0, 1, 1, 0, 4, 4, 6, 6] {
    (limb, from, to) = (limbs[index], nodes[parent], nodes[index + 1])
    expect is_near(limb.x, min(middle(from), middle(to)))
    expect is_near(limb.x + limb.width, max(middle(from), middle(to)))
    expect is_near(limb.y, from.y + from.height) and is_near(limb.y + limb.height, to.y)
  }
}
