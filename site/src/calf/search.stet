// Finds the questions that sort the lessons best, by trying every small tree. It only proposes an
// outline. The rules at its ends are filled in by learning.stet, where they're proved.
import ../rules/hunt { Move }
import ./habit { habits }
import ./question { Question }

pub type Outline = end | fork(question: Question, yes: Outline, no: Outline)

pub spec fn Outline.size(self) -> Int {
  claim result >= 0

  match self {
    :end => 0
    :fork(_, yes, no) => 1 + yes.size() + no.size()
  }
}

pub spec fn Outline.depth(self) -> Int {
  claim result >= 0

  match self {
    :end => 0
    :fork(_, yes, no) => 1 + max(yes.depth(), no.depth())
  }
}

// A lesson's answer to each question, and whether each habit fits it. The search needs these
// thousands of times, so they're worked out once.
data Note { answers: List<Bool>, fits: List<Bool> }

data Proposal { outline: Outline, fitted: Int, questions: Int = 0 }

// The outline that fits most lessons with up to `budget` questions, and up to `depth` on a branch.
// Of those that tie, it's the one with the fewest questions, and then the first to be tried.
pub fn best_outline(lessons: [Move], budget: Size, depth: Size) -> Outline {
  claim result.size() <= budget and result.depth() <= depth

  notes = lessons.map(lesson => Note {
    answers: Question.all.map(question => question.answer(lesson.situation)),
    fits: habits.map(habit => habit.fits(lesson)),
  })

  search(notes, List.filled_by(notes.size, i => i), budget, depth).outline
}

// `group` has the positions of the notes that reach this part of the tree.
fn search(notes: [Note], group: [Int], budget: Size, depth: Size) -> Proposal {
  claim result.outline.size() <= budget and result.outline.depth() <= depth

  var best = Proposal { outline: :end, fitted: most_fitted(notes, group) }
  if budget == 0 or depth == 0 or best.fitted == group.size { return best }

  for index, question in Question.all {
    yeses = group.filter(i => notes[i].answers[index])
    noes = group.filter(i => not notes[i].answers[index])
    if yeses.is_empty() or noes.is_empty() { continue }

    for yes_budget in 0..budget {
      yes = search(notes, yeses, yes_budget, depth - 1)
      no = search(notes, noes, budget - 1 - yes_budget, depth - 1)
      tried = Proposal {
        outline: :fork(question, yes.outline, no.outline),
        fitted: yes.fitted + no.fitted,
        questions: 1 + yes.questions + no.questions,
      }

      if tried.beats(best) { best = tried }
    }
  }

  best
}

fn Proposal.beats(self, other: Proposal) -> Bool {
  @fitted > other.fitted or (@fitted == other.fitted and @questions < other.questions)
}

// The most notes in the group that any one habit fits.
fn most_fitted(notes: [Note], group: [Int]) -> Int {
  var most = 0
  for habit in 0..habits.size { most = max(most, group.count(i => notes[i].fits[habit])) }
  most
}
