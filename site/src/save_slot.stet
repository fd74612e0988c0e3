// The one game that the browser keeps. This saves the game on the table there, and follows what
// other tabs save. The rules for what may be saved over are in saving.stet.
part of session

pub live saved = @slot.value

// The saved game, if it keeps the one on the table from being saved. `record` lets the handover
// itself past a newer game, but this looks ahead, and every step after that is the calf's.
pub live other_game: Saved? = if @saved.obstacle_to(@game) is none { none } else { @saved }

// If another game is in the way, this one stays unsaved, and the page says so.
pub fn save(given_up: Saved? = none) {
  played = @game
  @slot.change(it => it.record(played, given_up)) catch InTheWay(_) {
    catch_up()
    return
  }

  @is_only_here = false
}

// Reads the save again, in case this tab has missed a change. That may swap the game on the table.
pub fn catch_up() { @slot.read_again() }

// Two tabs in the same sea and water play one game. But no other tab can have asked about a try
// that was never saved, so that stays for as long as following would lose any of it.
fn follow_other_tab() {
  if not @saved.has_sea_and_water(@game.sea, @game.water) { return }
  theirs = replay(@game.sea, @game.water, @saved.steps)
  if not (@is_only_here and Saved.of(@game).would_lose_progress_to(theirs)) { open(theirs) }
}
