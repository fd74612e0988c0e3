import random
import ../rules/samples { careful, lesson, lessons_from, muddled_lessons }
import ../rules/sea { Sea }
import ../rules/water { Water }

test "with no lessons there's no tree, and one lesson makes one rule" {
  expect learn([]) is none
  expect learn([lesson([2, 2, 2, 5, 5, 6], 0, :send)]) == :rule(:send)
  expect learn([lesson([2, 2, 2, 5, 5, 6], 0, :keep(5))]) == :rule(:tallest_wave)
  expect learn([lesson([2, 2, 2, 3, 6, 6], 0, :keep(3))]) == :rule(:nearest(3))
}

test "a choice that could mean two things is cleared up by the next" {
  unclear = lesson([6, 6, 1, 2, 3, 4], 0, :keep(6))
  expect learn([unclear]) == :rule(:biggest_set)
  expect learn([unclear, lesson([4, 4, 1, 2, 3, 5], 0, :keep(5))]) == :rule(:nearest(6))
}

test "one exception that nothing explains is outvoted" {
  usual = lesson([6, 6, 1, 2, 3, 4], 0, :keep(6))
  expect learn([lesson([6, 6, 1, 2, 3, 4], 0, :send), usual, usual]) == :rule(:biggest_set)
}

test "a teacher who keeps to one small tree passes it on" {
  expect learn(lessons_from(1, :open_sea, 10, now => careful.decide(now).choice)) == careful
}

test "a consistent teacher is never misquoted" (sea: Sea, water: Water) {
  lessons = lessons_from(sea, water, 10, now => careful.decide(now).choice)
  tree = learn(lessons) else panic("there were lessons")
  expect lessons.all(it => tree.fits(it)) and tree.question_count() <= 1
}

test "the same lessons give the same tree, in any order" (sea: Sea) {
  lessons = muddled_lessons(sea, 4)
  var shuffled = copy lessons, rng = random.new(sea)
  rng.shuffle(edit shuffled)
  expect learn(shuffled) == learn(lessons)
}

// The habits that a rule may have where these lessons reach it, in the order that settles ties.
fn allowed_habits(lessons: [Move]) -> List<Habit> {
  never_kept = [2, 3, 4, 5].filter(number => lessons.all(it => it.choice != :keep(number)))
  habits.filter(habit => never_kept.all(number => habit != :nearest(number)))
}

// A slow, plain model: the most lessons that any allowed tree of this size can fit.
fn best_fit(lessons: [Move], questions: Int, depth: Int) -> Int {
  var best = allowed_habits(lessons).map(habit => lessons.count(it => habit.fits(it))).max() else 0
  if depth == 0 or best == lessons.size { return best }
  for question in Question.all {
    yeses = lessons.filter(it => question.answer(it.situation))
    noes = lessons.filter(it => not question.answer(it.situation))
    for left in 0..questions {
      best = max(
        best,
        best_fit(yeses, left, depth - 1) + best_fit(noes, questions - 1 - left, depth - 1),
      )
    }
  }

  best
}

test "no small allowed tree fits more lessons, and none with fewer questions fits as many" {
  lessons = muddled_lessons(each(1..=12), each(3, 10))
  tree = learn(lessons) else panic("there were lessons")
  fitted = lessons.count(it => tree.fits(it))
  expect fitted == best_fit(lessons, 4, 3)
  if tree.question_count() > 0 {
    expect best_fit(lessons, tree.question_count() - 1, 3) < fitted
  }
}

data Candidate { tree: Tree, fitted: Int }

// A second model, for ties. It lists every allowed tree with just this many questions, in
// README.md's order.
fn trees_in_order(lessons: [Move], questions: Int, depth: Int) -> List<Candidate> {
  if lessons.is_empty() or questions >= 2.pow(depth) { return [] }
  if questions == 0 {
    rules = allowed_habits(lessons)
      .map(habit => Candidate { tree: :rule(habit), fitted: lessons.count(it => habit.fits(it)) })

    return [first_of_the_best(rules)]
  }

  var found = List<Candidate>()
  for question in Question.all {
    yeses = lessons.filter(it => question.answer(it.situation))
    noes = lessons.filter(it => not question.answer(it.situation))
    for left in 0..questions {
      no_sides = trees_in_order(noes, questions - 1 - left, depth - 1)
      for yes in trees_in_order(yeses, left, depth - 1) {
        for no in no_sides {
          found.push(Candidate {
            tree: :ask(question, yes.tree, no.tree),
            fitted: yes.fitted + no.fitted,
          })
        }
      }
    }
  }

  found
}

fn first_of_the_best(candidates: [Candidate]) -> Candidate {
  most = candidates.map(it => it.fitted).max()
  candidates.first_where(it => it.fitted == most) else panic("there's always a tree of one rule")
}

test "of the trees that tie, the calf takes the first in the fixed order" {
  lessons = muddled_lessons(each(1..=20), each(2, 5, 10), water: each(:open_sea, :crossing))
  all = [0, 1, 2, 3, 4].flat_map(questions => trees_in_order(lessons, questions, 3))
  expect learn(lessons) == first_of_the_best(all).tree
}

// A saved game grows its tree again, so a change to either order would change somebody's calf.
test "the questions and the habits stay in the order that settles ties" {
  expect Question.all == [
    :is_safe, :has_every_fish, :has_any_fish, :has_four_fish, :has_half_the_fish,
    :match_adds_four, :match_tips_floe, :has_three_alike, :has_high_pair, :is_ice_thin, :has_reef,
  ]
  expect habits == [
    :send, :biggest_set, :tallest_wave,
    :nearest(6), :nearest(1), :nearest(5), :nearest(4), :nearest(3), :nearest(2),
  ]
}
