// Runs the calf's half at a pace that can be followed. The pace never changes what the calf does.
import ./controls
import ./session
import ./sound

pub var is_playing = false
pub var is_fast = false

live is_watching = session.game.phase == :watching
live step_count = session.game.steps.size

task play {
  run while @is_playing and @is_watching
  restart on @step_count, @is_fast

  await sleep(if @is_fast { 900ms } else { 2200ms })
  advance()
}

// The next game's calf has to wait for its cue too.
task rest {
  run while not @is_watching

  pause()
}

pub fn toggle() { @is_playing = @is_watching and not @is_playing }

pub fn pause() { @is_playing = false }

pub fn toggle_speed() { @is_fast = not @is_fast }

pub fn step() {
  pause()
  advance()
}

fn advance() {
  controls.advance_calf()
  if @is_watching { sound.announce(session.game.hunt) }
}

pub fn skip_to_end() {
  while session.game.phase == :watching { controls.advance_calf() }
}
