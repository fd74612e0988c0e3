// The end of a game: the score, and a report on the teaching.
import icons { Icon }
import widgets/toasts
import ../best
import ../calf/report { Rank, catch_alone, practice_floes, rank_for, skill }
import ../calf/tree { Tree }
import ../link { Link }
import ../rules/game { Game, hunts_per_half }
import ../session
import ./waters

pub view Results(game: Game, tree: Tree) {
  live average = skill(tree, game.water)
  live rank = rank_for(@average, game.water)

  // The buttons appear where the calf's were, so they wait out any click that was meant for those.
  var is_ready = false

  task get_ready {
    await sleep(800ms)
    @is_ready = true
  }

  task record_score {
    // That game was counted when it ended, perhaps with another tree and another score.
    if session.was_finished_earlier and best.score_in(game.water) is not none { return }
    best.record(game.water, game.score())
  }

  <div class="results" tabindex="-1" autofocus>
    <h2>
      "Together you caught " <b>"{game.score()} fish"</b> ". "
      if best.score_in(game.water) is some(most) and most > game.score() {
        <small>"Your best is {most}."</small>
      } else {
        <small>"Your best yet!"</small>
      }
    </h2>
    <p id="report">
      "With your floes and dice, the calf would have caught {catch_alone(tree, game.sea, game.water, hunts_per_half)}"
      " to your {game.caught_by(:player)}. Over {practice_floes.with_commas()} practice floes,"
      " it averages " <b>"{@average} fish"</b> " in ten hunts."
    </p>
    <ol class="ranks" aria-label="The calf's rank">
      for rank in Rank.all {
        <li aria-current={rank == @rank}>
          <b>{rank.title}</b> <small>" {rank.least_skill(game.water)}+"</small>
        </li>
      }
    </ol>
    <div class="buttons">
      <button class="primary" disabled={not @is_ready} on.click={waters.offer()}>
        "Teach a new calf"
      </button>
      <button disabled={not @is_ready} on.click={await copy_challenge(game, @rank)}>
        <Icon name={icons.link}/>"Challenge a friend"
      </button>
    </div>
    <p id="again">"Or open one of your hunts below, to teach again from there."</p>
  </div>
}

fn copy_challenge(game: Game, rank: Rank) {
  address = Link { sea: game.sea, water: game.water }.address()
  boast = "My calf ({rank.title}) and I caught {game.score()} fish in the {game.water.title}."
    + " Try the same dice: {address}"
  if await Clipboard.write(boast) {
    toasts.show("Copied your score, and a link to this sea.", kind: :success)
  } else {
    toasts.show("This browser wouldn't copy. The link is {address}", kind: :warning, duration: 0s)
  }
}
