// What the buttons and keys do. Four of them can lose a game that's under way. Each of those works
// out for itself whether it must ask, and they all leave the asking to `ask`.
import ./link
import ./prompts { Prompt }
import ./rules/dice { Face }
import ./rules/game { Game, Step }
import ./rules/water { Water }
import ./saving { Saved, opening_game }
import ./session
import ./sound

pub fn pick(face: Face) {
  if not is_try_starting() { session.pick(face) }
}

pub fn roll() {
  if session.is_players_turn and session.picked is some(face) { press(:choose(:keep(face))) }
}

// Takes a step of the player's, unless the last one is still waiting out a double click.
pub action press(step: Step) {
  skip if running

  if is_try_starting() { return }
  if not await ask_to_make_room() { return }
  session.take_step(step)
  sound.announce(session.game.hunt)
  if session.reaction is some(reaction) { sound.chirp(reaction) }
  await wait_out_double_click()
}

pub fn advance_calf() {
  if session.game.phase != :watching { return }
  session.take_step(if session.game.hunt.is_over() { :swim_on } else { :let_calf_choose })
}

// This question is about losing the saved game, where the other three are about the one on the
// table. Returns false if the player's step mustn't go ahead.
fn ask_to_make_room() -> Bool {
  other = copy session.saved
  if not other.would_lose_progress_to(session.game) { return true }
  if await ask(:replace_saved_game) != :go_ahead { return false }
  session.save(given_up: other)
  true
}

// This saves nothing, since the game that it opens is the saved one.
pub action go_back_to_saved_game() {
  skip if running

  must_ask = Saved.of(session.game).is_under_way()
  if must_ask and await ask(:go_back) != :go_ahead { return }

  leave_for(opening_game(session.saved, none) else return)
  link.forget()
}

pub action start_over(water: Water) {
  skip if running

  left = Saved.of(session.game)
  must_ask = left.is_under_way()
  if must_ask and await ask(:start_over(water)) != :go_ahead { return }

  leave_for(session.random_game(water))
  link.forget()
  session.save(given_up: if must_ask { left } else { none })
}

// Starts a new try at one of the player's hunts, counting from 0. It stays in the same sea, so it
// keeps any link.
pub action teach_again(index: Int) {
  skip if running

  // A try is cut from the game on the table, so that has to be up to date even if nothing is asked.
  left = Saved.of(session.game)
  again = session.game.taught_again_from(index)
  if catch_up_or_lapse(left) != :go_ahead { return }

  // A try keeps the earlier hunts, so even a game that's under way may have nothing to lose.
  must_ask = Saved.of(session.game).would_lose_progress_to(again)
  if must_ask and await ask(:teach_again(index + 1)) != :go_ahead { return }

  leave_for(again, is_new_try: true)
  session.save(given_up: if must_ask { left } else { none })
  await wait_out_double_click()
}

// Every button that puts another game on the table does it here.
fn leave_for(take game: Game, is_new_try: Bool = false) {
  session.open(game, is_new_try: is_new_try)

  // Show the top of the page, or as near to it as leaves the dice and their buttons in view.
  Window.scroll("html", 0, 0)
  Window.scroll_into_view("tray")
}

type Verdict = go_ahead | declined | lapsed

// Other tabs play on while a question is open, so a yes may come too late.
fn ask(prompt: Prompt) -> Verdict {
  seen = Saved.of(session.game)
  if await prompts.confirm(prompt) { catch_up_or_lapse(seen) } else { :declined }
}

// Catches up before a press or a yes that was about `seen` takes effect. That lapses if another tab
// has changed the player's choices, and the page says so.
fn catch_up_or_lapse(seen: Saved) -> Verdict {
  session.catch_up()
  if Saved.of(session.game).has_same_choices_as(seen) { return :go_ahead }
  prompts.explain_lapse()
  :lapsed
}

// For this long after a step or a new try, a press may be the second half of a double click. It
// mustn't take a risky roll, or teach a lesson that wasn't meant.
fn wait_out_double_click() { await sleep(400ms) }

// A new try puts its dice and their buttons where the dialog was, so they all ignore presses until
// its wait is over. A step's own wait holds up only the next step, and a number can be picked.
fn is_try_starting() -> Bool { teach_again.running }
