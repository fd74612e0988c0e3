// Both halves of the score. A hunt that's over can be opened to look back at it.
import ../rules/game { Game, Hunter, hunts_per_half }
import ../rules/hunt { Hunt }
import ./review
import ./words

pub view Scorecard(game: Game) {
  <section class="panel scorecard" aria-label="Score">
    for hunter in Hunter.all { <Half game={game} hunter={hunter}/> }
    <p id="score"><b>"{game.score()}"</b> " fish in all"</p>
  </section>
}

view Half(game: Game, hunter: Hunter) {
  live hunts = game.hunts_by(hunter)

  <div class="half {hunter.name}">
    <h3>
      if hunter == :player { "You" } else { "Calf" }
    </h3>
    <ol>
      for index in 0..hunts_per_half {
        <li>
          if @hunts.get(index) is some(hunt) and hunt.is_over() {
            <Catch hunter={hunter} index={index} hunt={hunt}/>
          } else {
            <span class="slot" class.current={index == @hunts.size - 1}></span>
          }
        </li>
      }
    </ol>
    <b class="subtotal">"{game.caught_by(hunter)}"</b>
  </div>
}

view Catch(hunter: Hunter, index: Int, hunt: Hunt) {
  live fish = hunt.now.floe.fish()

  <button
    class="plain slot"
    class.lost={hunt.outcome is some(:collapsed(_))}
    style.--share="{100 * hunt.caught() / @fish}%"
    aria-label="{words.hunt_name(hunter, index + 1)}: {hunt.caught()} of {@fish} fish"
    on.click={review.open(:hunt(hunter, index))}
  >
    "{hunt.caught()}" <small class="wide-only">"/{@fish}"</small>
  </button>
}
