// Finds the questions that sort the lessons best, by trying every small tree. It only finds an
// outline. The rules at its ends are filled in by learning.stet.
import ../rules/hunt { Move }
import ./habit { habits }
import ./outline { Outline, most_by_one_habit }
import ./question { Question }

part proofs/search

// A lesson's answer to each question, and whether it fits and allows each habit. The search needs
// these thousands of times, so they're worked out once.
type Note { lesson: ProofOnly<Move>, answers: List<Bool>, fits: List<Bool>, allows: List<Bool> }
  claim @answers.size == Question.all.size and @fits.size == habits.size
  claim @allows.size == habits.size
  claim every index, question in Question.all {
    @answers[index] == question.answer(@lesson.situation)
  }
  claim every index, habit in habits { @fits[index] == habit.fits(@lesson) }
  claim every index, habit in habits { @allows[index] == habit.may_come_from(@lesson) }

fn Note.new(lesson: Move) -> Note {
  claim result.lesson == lesson

  Note {
    lesson: proof_only(lesson),
    answers: Question.all.map(question => question.answer(lesson.situation)),
    fits: habits.map(habit => habit.fits(lesson)),
    allows: habits.map(habit => habit.may_come_from(lesson)),
  }
}

data Proposal { outline: Outline, fitted: Int, questions: Int = 0 }

// The outline that fits most lessons with up to `budget` questions, and up to `depth` on a branch.
// Of those that tie, it's the one with the fewest questions, and then the first to be tried.
pub fn best_outline(lessons: [Move], budget: Size, depth: Size) -> Outline {
  claim result.is_within(budget, depth) and result.is_best(lessons, budget, depth)

  notes = lessons.map(lesson => Note(lesson))
  search(notes, List.filled_by(notes.size, i => i), budget, depth).outline
}

// `group` has the positions of the notes that reach this part of the tree.
fn search(notes: [Note], group: [Int], budget: Size, depth: Size) -> Proposal {
  proved require every i in group { 0 <= i < notes.size }
  spec lessons = lessons_in(notes, group)
  claim result.outline.is_within(budget, depth)
  claim result.is_true_of(lessons)
  claim result.outline.is_best(lessons, budget, depth)

  var best = Proposal { outline: :end, fitted: most_fitted(notes, group) }
  if budget == 0 or depth == 0 or best.fitted == group.size { return best }

  spec goal = Goal { lessons, budget, depth }
  for index, question in Question.all {
    invariant best.is_true_of(lessons) and best.outline.is_within(budget, depth)
    invariant goal.is_best_so_far(best.outline, index, 0)

    proof notes_split_as_lessons_do(notes, group, index, question)
    yeses = group.filter(i => notes[i].answers[index])
    noes = group.filter(i => not notes[i].answers[index])
    if yeses.is_empty() or noes.is_empty() {
      proof idle_question_is_no_better(goal, best.outline, question)
      continue
    }

    for yes_budget in 0..budget {
      invariant best.is_true_of(lessons) and best.outline.is_within(budget, depth)
      invariant goal.is_best_so_far(best.outline, index, yes_budget)

      yes = search(notes, yeses, yes_budget, depth - 1)
      no = search(notes, noes, budget - 1 - yes_budget, depth - 1)
      proof best_sides_make_the_best_fork(goal, question, yes_budget, yes.outline, no.outline)
      tried = Proposal {
        outline: :fork(question, yes.outline, no.outline),
        fitted: yes.fitted + no.fitted,
        questions: 1 + yes.questions + no.questions,
      }

      prove tried.is_true_of(lessons) and tried.outline.is_within(budget, depth)
      spec was = best.outline
      spec fork = tried.outline
      if tried.beats(best) { best = tried }
      proof winner_stays_best(goal, best.outline, was, fork, question, yes_budget)
    }

    proof every_budget_was_tried(goal, best.outline, index)
  }

  best
}

fn Proposal.beats(self, other: Proposal) -> Bool {
  @fitted > other.fitted or (@fitted == other.fitted and @questions < other.questions)
}

// The most notes in the group that any one allowed habit fits.
fn most_fitted(notes: [Note], group: [Int]) -> Int {
  proved require every i in group { 0 <= i < notes.size }
  spec lessons = lessons_in(notes, group)
  claim result == most_by_one_habit(lessons)

  var most = 0
  for habit in 0..habits.size {
    invariant 0 <= most <= most_by_one_habit(lessons)
    invariant every earlier in habits[..habit] {
      if earlier.is_allowed_by(lessons) { lessons.count(it => earlier.fits(it)) <= most }
    }

    proof notes_fit_as_lessons_do(notes, group, habit)
    proof notes_allow_as_lessons_do(notes, group, habit)
    fitted = group.count(i => notes[i].fits[habit])
    if fitted > most and group.any(i => notes[i].allows[habit]) { most = fitted }
  }

  most
}
