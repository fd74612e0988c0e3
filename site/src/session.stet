// The game that's being played in this tab.
import router
import ./rules/dice { Face, Wave, wave_of }
import ./rules/game { Game, Step }
import ./rules/sea { Sea, sea_count }
import ./scene/stage { Stage }

pub var game = Game(linked_sea() else random_sea())

// The number that the player has picked out to keep. It's no lesson until they roll.
pub var picked: Face? = none

// The set that stands out on the table.
pub live held: Wave? = match @game.hunt.outcome {
  some(:sent(wave) | :collapsed(wave)) => wave
  none => @picked.map(face => wave_of(@game.hunt.now.dice, face))
}

pub live stage = Stage {
  hunter: @game.hunter(),
  number: @game.hunt_number(),
  floe: @game.hunt.now.floe,
  wave: @held else @game.hunt.now.best_wave(),
  outcome: @game.hunt.outcome,
}

pub live is_players_turn = @game.phase == :teaching and not @game.hunt.is_over()

fn random_sea() -> Sea { 1 + Random.below(sea_count) }

fn linked_sea() -> Sea? { Sea.of(try (try router.query("sea")).to_int()) }

pub fn pick(face: Face) {
  if @is_players_turn and @game.hunt.now.dice.has(face) { @picked = face }
}

pub fn roll() {
  if @picked is some(face) { press(:choose(:keep(face))) }
}

// A step of the player's is followed by a short deaf spell, so that a double click can't take a
// risky roll, or teach a lesson that wasn't meant.
pub action press(step: Step) {
  skip if running

  take_step(step)
  await sleep(400ms)
}

fn take_step(step: Step) {
  if not @game.apply(step) { return }
  if step == :swim_on { @picked = none }
}
