// What the page shows of the game on the table. Nothing here changes it.
import ./calf/tree { Decision }
import ./rules/dice { Face, Wave, wave_of }
import ./scene/stage { Stage }
import ./session

// What the calf makes of the dice on the table or, once the hunt is over, of its last choice.
pub live decision = current_decision()

// The set that stands out on the table.
pub live held: Wave? = match session.game.hunt.outcome {
  some(:sent(wave) | :collapsed(wave)) => wave
  none => kept_face().map(face => wave_of(session.game.hunt.now.dice, face))
}

pub live stage = Stage {
  hunter: session.game.hunter(),
  number: session.game.hunt_number(),
  floe: session.game.hunt.now.floe,
  wave: @held else session.game.hunt.now.best_wave(),
  outcome: session.game.hunt.outcome,
  reaction: session.reaction,
  is_finale: session.game.phase == :finished,
}

fn kept_face() -> Face? {
  if session.game.phase == :teaching { return session.picked }
  if (try @decision).choice is :keep(face) { face } else { none }
}

fn current_decision() -> Decision? {
  if session.game.phase == :finished { return none }
  hunt = session.game.hunt
  situation = if hunt.is_over() { (try hunt.moves.last()).situation } else { hunt.now }
  (try session.game.tree).decide(situation)
}
