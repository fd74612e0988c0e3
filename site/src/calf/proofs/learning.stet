// Why the best outline grows into the best tree: every allowed rival has an outline that does as
// well.
part of learning

// It leaves out each question that all of the lessons answer alike.
spec fn outline_of(tree: Tree, lessons: [Move]) -> Outline {
  :ask(question, yes, no) = tree else return :end
  yeses = lessons.filter(it => question.answer(it.situation))
  noes = lessons.filter(it => not question.answer(it.situation))
  if noes.is_empty() { return outline_of(yes, lessons) }
  if yeses.is_empty() { return outline_of(no, lessons) }
  :fork(question, outline_of(yes, yeses), outline_of(no, noes))
}

proof fn rule_fits_what_its_habit_does(habit: Habit, lessons: [Move]) {
  claim habits.has(habit)
  claim Tree.rule(habit).fitted(lessons) == lessons.count(it => habit.fits(it))
}

proof fn sides_add_up(question: Question, yes: Tree, no: Tree, lessons: [Move]) {
  claim Tree.ask(question, yes, no).fitted(lessons)
    == yes.fitted(lessons.filter(it => question.answer(it.situation)))
      + no.fitted(lessons.filter(it => not question.answer(it.situation)))
}

proof fn outline_does_as_well(tree: Tree, lessons: [Move]) {
  claim outline_of(tree, lessons).is_within(tree.size(), tree.depth())
  claim if is_allowed(tree, lessons) {
    outline_of(tree, lessons).fitted(lessons) >= tree.fitted(lessons)
  }

  if tree is :rule(habit) { rule_fits_what_its_habit_does(habit, lessons) }
  if tree is :ask(question, yes, no) {
    sides_add_up(question, yes, no, lessons)
    outline_does_as_well(yes, lessons.filter(it => question.answer(it.situation)))
    outline_does_as_well(no, lessons.filter(it => not question.answer(it.situation)))
  }
}
