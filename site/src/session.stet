// The game that's being played in this tab.
import ./rules/game { Game }
import ./rules/sea { sea_count }
import ./scene/stage { Stage }

pub var game = Game(1 + Random.below(sea_count))

pub live stage = Stage {
  hunter: @game.hunter(),
  number: @game.hunt_number(),
  floe: @game.hunt.now.floe,
  wave: @game.hunt.now.best_wave(),
  outcome: @game.hunt.outcome,
}
