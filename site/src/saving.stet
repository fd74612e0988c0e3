// Only a game's sea and steps are saved. The dice, the score and the tree are worked out again from
// those, so a saved game can't give the calf a rule that it wasn't taught.
import json { Json }
import ./rules/game { Game, Step, replay }
import ./rules/sea { Sea }

pub data Saved { sea: Sea? = none, steps: List<Step> = [] }
pub Saved is Json

// The game to open with. A link to a sea comes before a game that was saved in another.
pub fn opening_game(saved: Saved, linked: Sea?) -> Game? {
  sea = try (if linked is none { saved.sea } else { linked })
  if saved.sea == sea { replay(sea, saved.steps) } else { Game(sea) }
}
