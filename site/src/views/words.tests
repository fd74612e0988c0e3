// The models here go by the words that a player reads, and not by the names in the code. So a
// rewording fails until somebody has checked it against what the calf does.
import ../calf/habit { habits }
import ../calf/layout { lay_out }
import ../calf/learning { learn }
import ../calf/question { Question }
import ../calf/tree { lessons_along }
import ../rules/dice { Dice, Face, faces }
import ../rules/floe { Floe }
import ../rules/samples { muddled_lessons }
import ../rules/sea { Sea, hunt_in }
import ../rules/water { Water }

fn showing(dice: Dice, face: Int) -> Int { dice.count(die => die == face) }

// How many dice a set would have with `extra` more. There's no seventh die.
fn size_with(now: Situation, face: Int, extra: Int) -> Int {
  min(showing(now.dice, face) + extra, 6)
}

fn gets_there(floe: Floe, face: Int, size: Int) -> Bool { not floe.has_reef or face * size <= 16 }

fn tips(floe: Floe, face: Int, size: Int) -> Bool {
  gets_there(floe, face, size) and match floe.ice {
    :thin => size >= 4
    :thick => size >= 5
    :glacier => false
  }
}

fn some_set_tips(now: Situation, extra: Int) -> Bool {
  now.dice.any(face => tips(now.floe, face, size_with(now, face, extra)))
}

// The most that any set on the table would catch, if it had `extra` more dice.
fn reach(now: Situation, extra: Int) -> Int {
  catches = now.dice.map(face => {
    size = size_with(now, face, extra)
    washed = now.floe.ledges.filter(it => tips(now.floe, face, size) or it.height <= face * size)
    if gets_there(now.floe, face, size) { washed.sum(ledge => ledge.fish) } else { 0 }
  })

  catches.max() else panic("there are six dice")
}

fn answer_as_worded(text: Str, now: Situation) -> Bool {
  fish = now.floe.ledges.sum(ledge => ledge.fish)
  match text {
    "Is the next roll safe?" => now.rerolls + 1 <= now.floe.safe_rolls
    "Is every fish in reach?" => reach(now, 0) == fish
    "Is any fish in reach?" => reach(now, 0) >= 1
    "Are 4+ fish in reach?" => reach(now, 0) >= 4
    "Are at least half the fish in reach?" => reach(now, 0) >= fish - reach(now, 0)
    "Could one more match add 4+ fish?" => reach(now, 1) >= reach(now, 0) + 4
    "Is the floe one match from tipping?" => some_set_tips(now, 1) and not some_set_tips(now, 0)
    "Do 3+ dice match?" => faces.any(face => showing(now.dice, face) >= 3)
    "Is there a pair of 5s or 6s?" => showing(now.dice, 5) > 1 or showing(now.dice, 6) > 1
    "Is the ice thin?" => now.floe.ice == :thin
    "Is there a reef?" => now.floe.has_reef
    else => panic("say here what this question means: {text}")
  }
}

// Keeps the number on the table that scores most, or the highest of those that tie.
fn keep_most(dice: Dice, score: fn(Face) -> Int) -> Choice {
  :keep(dice.max_by(face => (score(face), face)) else panic("there are six dice"))
}

// `text` is a rule's name, and then the sentence that explains it.
fn choice_as_worded(text: Str, dice: Dice) -> Choice {
  for aim in 2..=5 {
    if text
        == "Keep {aim}s, or the nearest: The calf keeps the number nearest to {aim}, or the higher of two that tie." {
      return keep_most(dice, face => -(face - aim) * (face - aim))
    }
  }

  match text {
    "Send the wave: The calf stops rolling, and takes the fish that are in reach." => :send
    "Keep the biggest set: The calf keeps the number that most dice show, or the higher of two that tie." =>
      keep_most(dice, face => showing(dice, face))
    "Keep the tallest wave: The calf keeps the set that adds up to most, or the higher number if two tie." =>
      keep_most(dice, face => face * showing(dice, face))
    "Keep the highest number: The calf keeps the highest number, however few dice show it." =>
      keep_most(dice, face => face)
    "Keep the lowest number: The calf keeps the lowest number, however few dice show it." =>
      keep_most(dice, face => -face)
    else => panic("say here what this rule means: {text}")
  }
}

// Each of the 462 sets of six dice, turned round by a different amount so that they aren't sorted.
fn every_roll() -> List<Dice> {
  var rolls = List<Dice>()
  for code in 0..6.pow(6) {
    digits = List.filled_by(6, place => code / 6.pow(place) % 6)
    if digits != digits.sorted() { continue }
    var dice: Dice = [1; 6]
    for place, digit in digits { dice[(place + rolls.size) % 6] = digit + 1 }
    rolls.push(dice)
  }

  expect rolls.size == 462
  rolls
}

fn expect_answers_as_worded(now: Situation) {
  for question in Question.all {
    expect (question.text, question.answer(now))
      == (question.text, answer_as_worded(question.text, now))
  }
}

test "each question means what its words say, for every roll on a game's twenty floes" {
  (water, rolls) = (each(Water.open_sea, Water.glacier, Water.reef), every_roll())
  for index in 0..20 {
    floe = hunt_in(3, water, index).now.floe
    for i, dice in rolls {
      expect_answers_as_worded(Situation { floe, dice, rerolls: i % 3 })
    }
  }
}

test "each question means what its words say, on any floe" (now: Situation) {
  expect_answers_as_worded(now)
}

test "each rule does what its name and its explanation say, for every roll" {
  for dice in every_roll() {
    for habit in habits {
      expect habit.choose(dice) == choice_as_worded("{rule(habit)}: {meaning(habit)}", dice)
    }
  }
}

test "any number in a rule's words is one that the player kept on its branch" (sea: Sea) {
  lessons = muddled_lessons(sea, 1 + sea % 10)
  tree = learn(lessons) else return
  for node in lay_out(tree) {
    :rule(habit) = node.part else continue
    for face in faces.filter(face => "{rule(habit)} {meaning(habit)}".contains("{face}")) {
      expect lessons_along(node.branch, lessons).any(lesson => lesson.choice == :keep(face))
    }
  }
}

test "a branch is read out in full, from the top" {
  expect reasons([]) == "I only know one rule."
  branch = [
    Answer { question: :is_safe, is_yes: false },
    Answer { question: :is_ice_thin, is_yes: true },
    Answer { question: :has_any_fish, is_yes: true },
  ]
  expect reasons(branch)
    == "Is the next roll safe? No. Is the ice thin? Yes. Is any fish in reach? Yes."
}
