// How the calf takes a lesson.
import ../rules/hunt { Move }
import ./tree { Tree }

pub table Reaction | words: Str                                        | sign: Str {
  first            | "Oh! So that's how it's done."                    | "!"
  agrees           | "Just what I'd have done."                        | "♥"
  learns           | "That surprised me! I've changed my tree to fit." | "!"
  puzzled          | "Huh? That one doesn't fit with the rest."        | "?"
}

pub fn react(before: Tree?, after: Tree, lesson: Move) -> Reaction {
  earlier = before else return :first
  if not after.fits(lesson) { return :puzzled }
  if earlier.fits(lesson) { :agrees } else { :learns }
}
