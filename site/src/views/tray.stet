// The dice, the rolls that are left, and the buttons that move a hunt along.
import icons { Icon }
import ../controls
import ../playback
import ../rules/dice { dice_count }
import ../rules/game { hunts_per_half }
import ../rules/hunt { Hunt, max_rerolls }
import ../session
import ../shown
import ./die { Die }
import ./words

pub view Tray() {
  live hunt = session.game.hunt

  <div id="tray" class="tray" tabindex="-1">
    <div class="top">
      <DiceRow hunt={@hunt}/>
      <Rolls hunt={@hunt}/>
    </div>
    <p id="news" role="status">
      if not @hunt.is_over()
          and shown.held is some(wave)
          and words.reef_warning(@hunt.now.floe, wave) is some(warning) {
        <b>"{warning} "</b>
      }
      {news(@hunt)}
    </p>
    <div class="buttons">
      if session.game.phase == :teaching { <PlayerButtons hunt={@hunt}/> } else { <CalfButtons/> }
    </div>
  </div>
}

fn news(hunt: Hunt) -> Text {
  if hunt.is_over() { return words.ending(hunt) }
  if shown.held is some(wave) {
    prospects = words.prospects(hunt.now, wave)
    if not session.is_players_turn or wave == hunt.now.best_wave() { return prospects }
    return "{prospects} Sending takes the best wave, whatever is picked."
  }

  if not session.is_players_turn { return "The calf is sending {words.offer(hunt.now)}." }
  "Pick a number to keep. Its dice add up to the height of your wave."
}

view DiceRow(hunt: Hunt) {
  <div class="dice" class.lost={hunt.outcome is some(:collapsed(_))} role="group" aria-label="Dice">
    for place, face in hunt.now.dice key place {
      is_held = shown.held?.face == face
      <button
        class="plain"
        aria-label="Die {place + 1}: {face}"
        aria-pressed={is_held}
        disabled={not session.is_players_turn}
        on.click={controls.pick(face)}
      >
        // A new key makes the die tumble.
        <span key={(session.game.hunt_number(), times_rerolled(hunt, place))}>
          <Die face={face} is_held={is_held}/>
        </span>
      </button>
    }
  </div>
}

fn times_rerolled(hunt: Hunt, place: Int) -> Int {
  hunt.moves.count(move => move.choice is :keep(face) and move.situation.dice[place] != face)
}

view Rolls(hunt: Hunt) {
  gone = if hunt.is_over() { max_rerolls } else { hunt.now.rerolls }

  <div class="rolls">
    <small>
      if hunt.is_over() {
        "Hunt over"
      } else {
        "{(max_rerolls - gone).with_noun("roll", "rolls")} left"
      }
    </small>
    <ol>
      for roll in 0..max_rerolls {
        is_safe = roll < hunt.now.floe.safe_rolls
        <li
          class.risky={not is_safe}
          class.next={roll == gone}
          class.used={roll < gone}
          aria-hidden={roll < gone}
        >
          if is_safe {
            <Icon name={icons.shield_check}/> "safe"
          } else {
            <Icon name={icons.zap}/> "risky"
          }
        </li>
      }
    </ol>
  </div>
}

view PlayerButtons(hunt: Hunt) {
  if hunt.is_over() {
    <button class="primary" id="swim-on" autofocus on.click={controls.press(:swim_on)}>
      if session.game.hunt_number() < hunts_per_half {
        "Next floe"
      } else {
        "Hand over to the calf"
      }
    </button>
    return
  }

  <button
    id="roll"
    class="primary"
    class.risky={not hunt.now.is_safe()}
    disabled={shown.held is none}
    on.click={controls.roll()}
  >
    <Icon name={icons.dices}/>
    match shown.held {
      none => "Roll the others"
      some(wave) if hunt.now.is_safe() => "Roll the other {dice_count - wave.size}"
      some(wave) => "Risk the other {dice_count - wave.size}"
    }
  </button>
  <button
    id="send"
    class.catches={hunt.now.fish_in_reach() > 0}
    on.click={controls.press(:choose(:send))}
  >
    <Icon name={icons.fish}/>
    "Send {words.offer(hunt.now)}"
  </button>
}

view CalfButtons() {
  <button id="play" class="primary" autofocus on.click={playback.toggle()}>
    if playback.is_playing {
      <Icon name={icons.pause}/> "Pause"
    } else {
      <Icon name={icons.play}/> "Let the calf hunt"
    }
  </button>
  <div class="pace">
    <button on.click={playback.step()}><Icon name={icons.step_forward}/>"Step"</button>
    <button aria-pressed={playback.is_fast} on.click={playback.toggle_speed()}>
      <Icon name={icons.fast_forward}/>"Fast"
    </button>
    <button on.click={playback.skip_to_end()}>
      <Icon name={icons.skip_forward}/>"Skip to end"
    </button>
  </div>
}
