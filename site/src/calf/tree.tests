import ../rules/samples { lesson, thick_floe }

const two_questions: Tree =
  :ask(:is_safe, :rule(:biggest_set), :ask(:has_any_fish, :rule(:send), :rule(:nearest(6))))

test "a decision has the branch that was followed, and the choice at its end" {
  decision =
    two_questions.decide(Situation { floe: thick_floe, dice: [1, 1, 2, 3, 4, 5], rerolls: 1 })
  expect decision == Decision {
    branch: [
      Answer { question: :is_safe, is_yes: false },
      Answer { question: :has_any_fish, is_yes: false },
    ],
    habit: :nearest(6),
    choice: :keep(5),
  }

  expect two_questions.question_count() == 2
}

test "a branch has just the lessons that answer its questions the same way" {
  lessons = [
    lesson([6, 6, 1, 2, 3, 4], 0, :keep(6)),
    lesson([6, 6, 1, 2, 3, 4], 1, :send),
    lesson([5, 6, 1, 2, 3, 4], 1, :send),
  ]
  expect lessons_along(two_questions.decide(lessons[1].situation).branch, lessons) == [lessons[1]]
  expect lessons.map(it => two_questions.fits(it)) == [true, true, false]
}
