// Why the search finds the best outline. Its notes stand for the lessons, and after each try, its
// best so far is as good as every outline that the loops have passed.
part of search

spec fn lessons_in(notes: [Note], group: [Int]) -> [Move] {
  require every i in group { 0 <= i < notes.size }

  group.map(i => notes[i].lesson)
}

proof fn notes_split_as_lessons_do(notes: [Note], group: [Int], index: Int, question: Question) {
  require every i in group { 0 <= i < notes.size }
  require Question.all.get(index) == question
  claim lessons_in(notes, group.filter(i => notes[i].answers[index]))
    == lessons_in(notes, group).filter(it => question.answer(it.situation))
  claim lessons_in(notes, group.filter(i => not notes[i].answers[index]))
    == lessons_in(notes, group).filter(it => not question.answer(it.situation))
}

proof fn notes_fit_as_lessons_do(notes: [Note], group: [Int], index: Int) {
  require every i in group { 0 <= i < notes.size }
  require 0 <= index < habits.size
  claim group.count(i => notes[i].fits[index])
    == lessons_in(notes, group).count(it => habits[index].fits(it))
}

proof fn notes_allow_as_lessons_do(notes: [Note], group: [Int], index: Int) {
  require every i in group { 0 <= i < notes.size }
  require 0 <= index < habits.size
  claim group.is_empty()
    or group.any(i => notes[i].allows[index])
      == habits[index].is_allowed_by(lessons_in(notes, group))
}

spec fn Proposal.is_true_of(self, lessons: [Move]) -> Bool {
  @fitted == @outline.fitted(lessons) and @questions == @outline.size()
}

// What one call of `search` has to do.
spec data Goal { lessons: List<Move>, budget: Int, depth: Int }

// The loops have got as far as the question at `index`, with `yes_budget` for its yes side.
spec fn Goal.is_best_so_far(self, best: Outline, index: Int, yes_budget: Int) -> Bool {
  every rival: Outline {
    if rival.is_within(@budget, @depth) and comes_before(rival, index, yes_budget) {
      best.is_as_good_as(rival, @lessons)
    }
  }
}

spec fn comes_before(outline: Outline, index: Int, yes_budget: Int) -> Bool {
  :fork(question, yes, _) = outline else return true
  Int(question) < index or (Int(question) == index and yes.size() < yes_budget)
}

// It's as good as any outline that asks this question first, and has a yes side of this size.
spec fn Goal.is_best_fork(self, fork: Outline, question: Question, yes_size: Int) -> Bool {
  every rival: Outline {
    if rival.is_within(@budget, @depth)
        and rival is :fork(asked, yes, _)
        and asked == question
        and yes.size() == yes_size {
      fork.is_as_good_as(rival, @lessons)
    }
  }
}

proof fn idle_question_is_no_better(goal: Goal, best: Outline, question: Question) {
  require goal.budget >= 0, goal.depth >= 0
  require goal.lessons.filter(it => question.answer(it.situation)).is_empty()
    or goal.lessons.filter(it => not question.answer(it.situation)).is_empty()
  require goal.is_best_so_far(best, Int(question), 0)
  claim goal.is_best_so_far(best, Int(question) + 1, 0)

  prove best.is_as_good_as(:end, goal.lessons)
}

proof fn best_sides_make_the_best_fork(
  goal: Goal,
  question: Question,
  yes_budget: Int,
  yes: Outline,
  no: Outline,
) {
  spec yeses = goal.lessons.filter(it => question.answer(it.situation))
  spec noes = goal.lessons.filter(it => not question.answer(it.situation))

  require not yeses.is_empty(), not noes.is_empty()
  require yes.is_best(yeses, yes_budget, goal.depth - 1)
  require no.is_best(noes, goal.budget - 1 - yes_budget, goal.depth - 1)

  claim goal.is_best_fork(:fork(question, yes, no), question, yes_budget)
}

proof fn winner_stays_best(
  goal: Goal,
  winner: Outline,
  was: Outline,
  tried: Outline,
  question: Question,
  yes_budget: Int,
) {
  require goal.is_best_so_far(was, Int(question), yes_budget)
  require goal.is_best_fork(tried, question, yes_budget)
  require winner.is_as_good_as(was, goal.lessons), winner.is_as_good_as(tried, goal.lessons)
  claim goal.is_best_so_far(winner, Int(question), yes_budget + 1)
}

proof fn every_budget_was_tried(goal: Goal, best: Outline, index: Int) {
  require goal.is_best_so_far(best, index, goal.budget)
  claim goal.is_best_so_far(best, index + 1, 0)
}
