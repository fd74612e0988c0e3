// What the calf says, and what it has learned.
import ../calf/learning { max_questions }
import ../calf/tree { Tree }
import ../rules/hunt { Move }
import ../session
import ../shown
import ./diagram { Diagram }
import ./words

pub view Mind() {
  <section class="panel mind" aria-label="The calf's mind">
    <div class="speaker">
      <img src="/calf.svg" alt="The calf says:" width="68" height="68"/>
      <p id="speech" aria-live="polite"><Speech/></p>
    </div>
    if session.game.tree is some(tree) {
      <div class="learned">
        if tree is :rule(_) { <p>"So far, the calf has one rule for every roll:"</p> }
        <Diagram tree={tree} lessons={session.game.lessons} lit={shown.decision?.branch}/>
        if tree is :rule(_) and session.game.phase == :teaching {
          <small>"Do something else, and it will look for a question that explains why."</small>
        }
      </div>
      <Legend tree={tree} lessons={session.game.lessons}/>
    } else {
      <Welcome/>
    }
  </section>
}

view Speech() {
  live hunt = session.game.hunt

  if session.game.phase == :finished {
    <b>"I caught {session.game.caught_by(:calf)} fish by myself! "</b>
    "Everything I know, I got from you."
  } else if session.game.phase == :watching and shown.decision is some(decision) {
    <small>{words.reasons(decision.branch)}</small>
    if @hunt.is_over() and @hunt.moves.last() is some(last) {
      <b>"So I chose to {words.plan(last.situation, last.choice)}."</b>
    } else {
      <b>"So I'll {words.plan(@hunt.now, decision.choice)}."</b>
    }
  } else if shown.decision is some(decision) {
    if session.reaction is some(reaction) {
      "{reaction.words} "
    } else if @hunt.is_over() {
      "I remember it all. What's next?"
    }
    if not @hunt.is_over() { <b>"Here I'd {words.plan(@hunt.now, decision.choice)}."</b> }
  } else if @hunt.is_over() {
    "Six alike! There was nothing to decide."
  } else {
    "I don't know anything yet. Show me!"
  }
}

view Legend(tree: Tree, lessons: [Move]) {
  live fitted = lessons.count(lesson => tree.fits(lesson))

  <ul class="legend">
    <li><i class="dot"></i>{@fitted.with_noun("choice fits", "choices fit")}</li>
    <li><i class="dot odd"></i>{(lessons.size - @fitted).with_noun("exception", "exceptions")}</li>
    <li>"{tree.question_count()} of {max_questions} questions used"</li>
  </ul>
  <p class="legend hint">"Open a rule to see the choices that taught it."</p>
}

view Welcome() {
  <div class="welcome">
    <h2>"You hunt ten floes. Then the calf hunts ten without you."</h2>
    <ol>
      <li>
        <b>"Keep matching dice"</b> " and roll the rest, to build a wave that reaches the fish."
      </li>
      <li><b>"Know when to stop."</b> " A risky roll that adds no match loses the floe."</li>
      <li>
        <b>"Set a clear example."</b>
        " The calf grows a tree of questions here, from your choices alone. It has room for just {max_questions}."
      </li>
    </ol>
  </div>
  <p class="legend">"Your score is your fish and the calf's together."</p>
}
