// The calf's tree of questions, and how it's followed.
import ../rules/hunt { Choice, Move, Situation }
import ./habit { Habit }
import ./question { Question }

pub type Tree = rule(Habit) | ask(question: Question, yes: Tree, no: Tree)

pub data Answer { question: Question, is_yes: Bool }

// The answers that lead from the top of a tree to one of its parts.
pub type Branch = List<Answer>

// Claims use this count, which can't overflow.
pub spec fn Tree.size(self) -> Int {
  match self {
    :rule(_) => 0
    :ask(_, yes, no) => 1 + yes.size() + no.size()
  }
}

// The most questions on any one branch.
pub spec fn Tree.depth(self) -> Int {
  match self {
    :rule(_) => 0
    :ask(_, yes, no) => 1 + max(yes.depth(), no.depth())
  }
}

pub fn Tree.question_count(self) -> Int {
  claim result == @size()

  match self {
    :rule(_) => 0
    :ask(_, yes, no) => 1 + yes.question_count() + no.question_count()
  }
}

// The habit at the end of the branch that these dice lead down.
pub spec fn Tree.habit_for(self, now: Situation) -> Habit {
  match self {
    :rule(habit) => habit
    :ask(question, yes, no) => if question.answer(now) {
      yes.habit_for(now)
    } else {
      no.habit_for(now)
    }
  }
}

// How many of these choices the tree would repeat.
pub spec fn Tree.fitted(self, lessons: [Move]) -> Int {
  opaque

  lessons.count(it => @habit_for(it.situation).fits(it))
}

// The page shows `branch` and `habit`, and the hunt gets `choice`.
pub data Decision { branch: Branch, habit: Habit, choice: Choice }

pub fn Tree.decide(self, now: Situation) -> Decision {
  // The calf always makes up its mind. The stack can't run out on a learned tree, which is shallow.
  claim terminates
  claim never panics except ["deep recursion"]

  // The branch that's shown is a real one, is answered truly, and ends at the habit that chose.
  claim leads_to(self, result.branch, result.habit)
  claim every step in result.branch { step.is_yes == step.question.answer(now) }
  claim result.habit == @habit_for(now) and result.choice == result.habit.choose(now.dice)
  claim result.branch.size <= @depth()

  // No tree, however it was grown, keeps a die that wasn't rolled.
  claim if result.choice is :keep(face) { now.dice.has(face) }

  match self {
    :rule(habit) => Decision { branch: [], habit, choice: habit.choose(now.dice) }
    :ask(question, yes, no) => {
      is_yes = question.answer(now)
      rest = if is_yes { yes.decide(now) } else { no.decide(now) }
      Decision { ..rest, branch: [Answer { question, is_yes }] + rest.branch }
    }
  }
}

spec fn leads_to(tree: Tree, branch: [Answer], habit: Habit) -> Bool {
  match tree {
    :rule(found) => branch.is_empty() and found == habit
    :ask(question, yes, no) => branch.size > 0
      and branch[0].question == question
      and if branch[0].is_yes {
        leads_to(yes, branch[1..], habit)
      } else {
        leads_to(no, branch[1..], habit)
      }
  }
}

// The lessons in which every question on the branch had that same answer.
pub fn lessons_along(branch: [Answer], lessons: [Move]) -> List<Move> {
  lessons.filter(
    lesson => branch.all(step => step.question.answer(lesson.situation) == step.is_yes)
  )
}

// Whether this tree would have made the very choice that was made.
pub fn Tree.fits(self, lesson: Move) -> Bool {
  claim result == @habit_for(lesson.situation).fits(lesson)

  @decide(lesson.situation).choice == lesson.choice
}
