// A dialog that looks back at the choices in a hunt, or at those that a rule was learned from.
import widgets/dialog
import ../calf/habit { Habit }
import ../calf/tree { Answer, Branch, Tree, lessons_along }
import ../controls
import ../playback
import ../rules/game { Game, Hunter }
import ../rules/hunt { Move }
import ./die { Die }
import ./words

pub type Subject = hunt(hunter: Hunter, index: Int) | rule(branch: Branch, habit: Habit)

var subject: Subject? = none

pub fn open(take chosen: Subject) {
  playback.pause()
  @subject = chosen
}

fn teach_again(index: Int) {
  @subject = none
  controls.teach_again(index)
}

pub view Review(game: Game) {
  live own_hunts = game.hunts_by(:player)
  live hunter = game.hunter()

  // Another tab can teach more or teach again, and what's open may then be gone. Its calf only adds
  // hunts, so that can go on behind the dialog.
  task close_when_stale {
    restart on @own_hunts, @hunter

    @subject = none
  }

  if @subject is some(subject) {
    <dialog.Dialog aria-labelledby="review-title" on.close={@subject = none}>
      match subject {
        :hunt(hunter, index) => <HuntReview game={game} hunter={hunter} index={index}/>
        :rule(branch, habit) => <RuleReview game={game} branch={branch} habit={habit}/>
      }
      <footer>
        if subject is :hunt(:player, index) {
          <button on.click={teach_again(index)}>"Teach again from here"</button>
        }
        <button on.click={@subject = none}>"Close"</button>
      </footer>
    </dialog.Dialog>
  }
}

view HuntReview(game: Game, hunter: Hunter, index: Int) {
  hunts = game.hunts_by(hunter)
  hunt = hunts.get(index) else return

  <Title text={words.hunt_name(hunter, index + 1)}/>
  if words.floe_twist(hunt.now.floe) is some(twist) { <p class="twist">{twist}</p> }

  // There's no tree yet if the first hunt opened with six alike.
  if game.tree is some(tree) {
    <Moves moves={hunt.moves} tree={tree} hunter={hunter}/>
  }
  <p class="summary">{words.ending(hunt)}</p>
}

view RuleReview(game: Game, branch: [Answer], habit: Habit) {
  tree = game.tree else return

  <Title text={words.rule(habit)}/>
  <p class="summary">
    if not branch.is_empty() { <em>"{words.reasons(branch)} "</em> }
    "{words.meaning(habit)} It learned that from these choices of yours."
  </p>
  <Moves moves={lessons_along(branch, game.lessons)} tree={tree} hunter={:player}/>
}

// The title takes the focus, so that a long list opens at its top.
view Title(text: Str) {
  <h2 id="review-title" tabindex="-1" autofocus>{text}</h2>
}

view Moves(moves: [Move], tree: Tree, hunter: Hunter) {
  <ol class="moves">
    for i, move in moves key i { <MoveRow move={move} tree={tree} hunter={hunter}/> }
  </ol>
}

view MoveRow(move: Move, tree: Tree, hunter: Hunter) {
  now = move.situation
  decision = tree.decide(now)
  held = if move.choice is :keep(face) { face } else { now.best_wave().face }

  <li class.exception={decision.choice != move.choice}>
    <div class="small-dice" role="img" aria-label={now.dice.map(die => "{die}").join(" ")}>
      for place, die in now.dice key place { <Die face={die} is_held={die == held}/> }
    </div>
    <p>
      <b>{words.deed(move)}</b>
      <small>
        "{now.fish_in_reach()} of {now.floe.fish()} fish in reach, {words.floe_name(now.floe)}"
      </small>
    </p>
    if hunter == :calf {
      <p class="why">"{words.reasons(decision.branch)} → {words.rule(decision.habit)}"</p>
    } else if decision.choice != move.choice {
      <p class="why">"An exception: the calf would {words.plan(now, decision.choice)}."</p>
    }
  </li>
}
