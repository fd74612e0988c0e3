import icons { Icon }
import ../controls
import ../playback
import ../session
import ../sound
import ./help { Help }
import ./waters

pub view Header() {
  var shows_help = false

  fn show_help() {
    playback.pause()
    @shows_help = true
  }

  fn go_back() {
    playback.pause()
    controls.go_back_to_saved_game()
  }

  <header>
    <div class="title">
      <h1>"Teach the Calf to Roll"</h1>
      <b id="water">"The {session.game.water.title}"</b>
    </div>
    <span class="sea wide-only">"Sea {session.game.sea}"</span>
    <button
      class="ghost"
      aria-label={if sound.is_on { "Mute" } else { "Unmute" }}
      on.click={sound.toggle()}
    >
      <Icon name={if sound.is_on { icons.volume_2 } else { icons.volume_x }}/>
    </button>
    <button class="ghost" aria-label="How to play" on.click={show_help()}>
      <Icon name={icons.book_open}/> <span class="wide-only">"How to play"</span>
    </button>
    <button class="ghost" aria-label="New game" on.click={waters.offer()}>
      <Icon name={icons.rotate_ccw}/> <span class="wide-only">"New game"</span>
    </button>
    if session.other_game is some(other) and other.sea is some(sea) {
      which = if other.is_under_way() { "one under way" } else { "a newer one" }
      <p id="other-game">
        "This game isn't saved, because you have {which} in sea {sea} in the {other.water.title}."
        <button on.click={go_back()}>"Go back to it"</button>
      </p>
    }
  </header>
  if @shows_help { <Help on.close={@shows_help = false}/> }
}
