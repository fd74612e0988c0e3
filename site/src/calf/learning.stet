// Turns the player's choices into the calf's tree.
import ../rules/hunt { Move }
import ./habit { Habit, habits }
import ./outline { Outline, most_by_one_habit }
import ./question { Question }
import ./search { best_outline }
import ./tree { Tree }

part proofs/learning

pub const max_questions = 4
const max_questions_in_a_row = 3

// A calf that has seen nothing has no tree at all, since there's no instinct to fall back on.
pub fn learn(lessons: [Move]) -> Tree? {
  claim (result is none) == lessons.is_empty()
  claim if result is some(tree) { is_taught_by(tree, lessons) }

  // A rule never names a number that wasn't kept on its branch.
  claim if result is some(tree) { is_allowed(tree, lessons) }

  // These are README.md's numbers, so that a change to the constants can't pass unnoticed.
  claim if result is some(tree) { tree.size() <= 4 and tree.depth() <= 3 }

  // No allowed tree within those limits repeats more of the choices, or as many with fewer
  // questions.
  claim if result is some(tree) {
    every rival: Tree {
      if rival.size() <= 4 and rival.depth() <= 3 and is_allowed(rival, lessons) {
        not beats(rival, tree, lessons)
      }
    }
  }

  if lessons.is_empty() { return none }
  best = best_outline(lessons, max_questions, max_questions_in_a_row)
  grown = grow(best, lessons)
  prove every rival: Tree {
    if rival.size() <= 4 and rival.depth() <= 3 and is_allowed(rival, lessons) {
      not beats(rival, grown, lessons)
    }
  } by {
    outline_does_as_well(rival, lessons)
  }

  grown
}

spec fn beats(rival: Tree, tree: Tree, lessons: [Move]) -> Bool {
  rival.fitted(lessons) > tree.fitted(lessons)
    or (rival.fitted(lessons) == tree.fitted(lessons) and rival.size() < tree.size())
}

// Each rule is allowed by the lessons that reach it.
spec fn is_allowed(tree: Tree, lessons: [Move]) -> Bool {
  match tree {
    :rule(habit) => habit.is_allowed_by(lessons)
    :ask(question, yes, no) => is_allowed(yes, lessons.filter(it => question.answer(it.situation)))
      and is_allowed(no, lessons.filter(it => not question.answer(it.situation)))
  }
}

// Every rule repeats a choice that was really made on its branch, and no allowed habit would repeat
// more of them. So every question has been seen with both of its answers, too.
pub spec fn is_taught_by(tree: Tree, lessons: [Move]) -> Bool {
  match tree {
    :rule(habit) => lessons.any(lesson => habit.choose(lesson.situation.dice) == lesson.choice)
      and habits.all(
        other => not other.is_allowed_by(lessons)
          or lessons.count(it => other.fits(it)) <= lessons.count(it => habit.fits(it))
      )
    :ask(question, yes, no) => is_taught_by(
      yes,
      lessons.filter(it => question.answer(it.situation)),
    ) and is_taught_by(no, lessons.filter(it => not question.answer(it.situation)))
  }
}

fn grow(outline: Outline, lessons: [Move]) -> Tree {
  require lessons.size > 0
  claim is_taught_by(result, lessons) and is_allowed(result, lessons)
  claim result.size() <= outline.size() and result.depth() <= outline.depth()
  claim result.fitted(lessons) == outline.fitted(lessons)

  :fork(question, yes, no) = outline else return :rule(commonest_habit(lessons))
  yeses = lessons.filter(it => question.answer(it.situation))
  noes = lessons.filter(it => not question.answer(it.situation))
  if yeses.is_empty() or noes.is_empty() { return :rule(commonest_habit(lessons)) }
  (yes_side, no_side) = (grow(yes, yeses), grow(no, noes))
  proof sides_add_up(question, yes_side, no_side, lessons)
  prove identical(yeses, lessons.filter(it => question.answer(it.situation)))
  prove identical(noes, lessons.filter(it => not question.answer(it.situation)))
  :ask(question, yes_side, no_side)
}

fn commonest_habit(lessons: [Move]) -> Habit {
  require lessons.size > 0
  claim lessons.any(lesson => result.fits(lesson)) and result.is_allowed_by(lessons)
  claim every other in habits {
    if other.is_allowed_by(lessons) {
      lessons.count(it => other.fits(it)) <= lessons.count(it => result.fits(it))
    }
  }

  claim Tree.rule(result).fitted(lessons) == most_by_one_habit(lessons)

  // Some allowed habit fits the first lesson, so the commonest fits at least one.
  spec copycat: Habit = if lessons[0].choice is :keep(face) { :nearest(face) } else { :send }
  prove habits.has(copycat) and copycat.fits(lessons[0]) and copycat.is_allowed_by(lessons)
  prove lessons.count(it => copycat.fits(it)) > 0

  var best = habits[0]
  for at, habit in habits {
    invariant best.is_allowed_by(lessons)
    invariant every other in habits[..at] {
      if other.is_allowed_by(lessons) {
        lessons.count(it => other.fits(it)) <= lessons.count(it => best.fits(it))
      }
    }

    if not lessons.any(it => habit.may_come_from(it)) { continue }
    if lessons.count(it => habit.fits(it)) > lessons.count(it => best.fits(it)) { best = habit }
  }

  proof rule_fits_what_its_habit_does(best, lessons)
  best
}
