// A tree's questions without its rules, and what makes one such outline better than another.
import ../rules/hunt { Move }
import ./habit { habits }
import ./question { Question }

pub type Outline = end | fork(question: Question, yes: Outline, no: Outline)

pub spec fn Outline.size(self) -> Int {
  claim result >= 0

  match self {
    :end => 0
    :fork(_, yes, no) => 1 + yes.size() + no.size()
  }
}

pub spec fn Outline.depth(self) -> Int {
  claim result >= 0

  match self {
    :end => 0
    :fork(_, yes, no) => 1 + max(yes.depth(), no.depth())
  }
}

// How many of the lessons an outline fits, once each end has its best allowed habit. A question
// that all of them answer alike is never asked, so it counts as an end.
pub spec fn Outline.fitted(self, lessons: [Move]) -> Int {
  claim 0 <= result <= lessons.size

  :fork(question, yes, no) = self else return most_by_one_habit(lessons)
  yeses = lessons.filter(it => question.answer(it.situation))
  noes = lessons.filter(it => not question.answer(it.situation))
  if yeses.is_empty() or noes.is_empty() { return most_by_one_habit(lessons) }
  yes.fitted(yeses) + no.fitted(noes)
}

pub spec fn most_by_one_habit(lessons: [Move]) -> Int {
  opaque

  claim 0 <= result <= lessons.size
  claim every habit in habits {
    if habit.is_allowed_by(lessons) { lessons.count(it => habit.fits(it)) <= result }
  }

  claim any habit in habits {
    habit.is_allowed_by(lessons) and lessons.count(it => habit.fits(it)) == result
  }

  var most = lessons.count(it => habits[0].fits(it))
  for at, habit in habits {
    invariant every other in habits[..at] {
      if other.is_allowed_by(lessons) { lessons.count(it => other.fits(it)) <= most }
    }

    invariant any other in habits {
      other.is_allowed_by(lessons) and lessons.count(it => other.fits(it)) == most
    }

    if habit.is_allowed_by(lessons) { most = max(most, lessons.count(it => habit.fits(it))) }
  }

  most
}

pub spec fn Outline.is_within(self, budget: Int, depth: Int) -> Bool {
  @size() <= budget and @depth() <= depth
}

// It fits more lessons than the rival does, or as many with no more questions.
pub spec fn Outline.is_as_good_as(self, rival: Outline, lessons: [Move]) -> Bool {
  @fitted(lessons) > rival.fitted(lessons)
    or (@fitted(lessons) == rival.fitted(lessons) and @size() <= rival.size())
}

pub spec fn Outline.is_best(self, lessons: [Move], budget: Int, depth: Int) -> Bool {
  every rival: Outline {
    if rival.is_within(budget, depth) { @is_as_good_as(rival, lessons) }
  }
}
