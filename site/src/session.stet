// The game on this tab's table. The buttons and keys change it through controls.stet.
import storage
import ./calf/reaction { Reaction, react }
import ./link
import ./rules/dice { Face }
import ./rules/game { Game, Step, replay }
import ./rules/sea { sea_count }
import ./rules/water { Water }
import ./saving { InTheWay, Saved, opening_game }

part save_slot

// This is save_slot.stet's. It's declared here because it has to start before `game` does.
live slot = storage.slot("game", Saved {}, on.outside_change: follow_other_tab())

pub var game = opening_game(@slot.value, link.current()) else random_game(:open_sea)

// This game was already over when the page loaded.
pub var was_finished_earlier = @game.phase == :finished

// This game is a new try that has never been saved, so no other tab knows of it. `open` sets this,
// and the first save clears it.
pub var is_only_here = false

// The number that the player has picked out to keep. It's no lesson until they roll.
pub var picked: Face? = none

// How the calf took the latest lesson of this hunt.
pub var reaction: Reaction? = none

pub live is_players_turn = @game.phase == :teaching and not @game.hunt.is_over()

pub fn random_game(water: Water) -> Game { Game(1 + Random.below(sea_count), water) }

pub fn pick(face: Face) {
  if @is_players_turn and @game.hunt.now.dice.has(face) { @picked = face }
}

pub fn take_step(step: Step) {
  // Saving can't tell a new try from a game that's behind, so a tab that had missed one would bring
  // back the hunts that it cleared. If catching up changes the game, the step is dropped.
  seen = Saved.of(@game)
  catch_up()
  if Saved.of(@game) != seen { return }

  before = copy @game.tree
  if not @game.apply(step) { return }
  if step == :swim_on { (@picked, @reaction) = (none, none) }
  if step is :choose(_) and @game.tree is some(after) and @game.lessons.last() is some(lesson) {
    @reaction = react(before, after, lesson)
  }

  save()
}

// Puts another game on the table. The claims in app.stet say who may do that, and when.
pub fn open(take game: Game, is_new_try: Bool = false) {
  (@game, @picked, @reaction, @was_finished_earlier) = (game, none, none, false)
  @is_only_here = is_new_try
}
