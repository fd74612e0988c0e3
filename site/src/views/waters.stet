// The dialog that starts a new game, in a water of the player's choice.
import widgets/dialog
import ../best
import ../controls
import ../playback
import ../rules/water { Water }
import ./words

var is_open = false

pub fn offer() {
  playback.pause()
  @is_open = true
}

fn start_in(water: Water) {
  @is_open = false
  controls.start_over(water)
}

pub view Waters() {
  if @is_open {
    <dialog.Dialog aria-labelledby="waters-title" on.close={@is_open = false}>
      <h2 id="waters-title" tabindex="-1" autofocus>"Choose a water"</h2>
      <div class="waters">
        for water in Water.all {
          <button class="plain {water.name}" on.click={start_in(water)}>
            <b>"The {water.title}"</b>
            if best.score_in(water) is some(score) {
              <span class="best">"Your best: {score}"</span>
            }
            <small>{words.twist(water)}</small>
          </button>
        }
      </div>
      <footer><button on.click={@is_open = false}>"Cancel"</button></footer>
    </dialog.Dialog>
  }
}
