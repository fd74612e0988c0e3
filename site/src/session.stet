// The game that's being played in this tab.
import storage
import ./calf/reaction { Reaction, react }
import ./link
import ./prompts { Prompt }
import ./rules/dice { Face }
import ./rules/game { Game, Step, replay }
import ./rules/sea { Sea, sea_count }
import ./rules/water { Water }
import ./saving { InTheWay, Saved, opening_game }
import ./sound

live saved = storage.slot("game", Saved {}, on.outside_change: follow_other_tab())

pub var game = opening_game(@saved.value, link.current()) else Game(random_sea(), :open_sea)

// This game was already over when the page loaded.
pub var was_finished_earlier = @game.phase == :finished

// This game is a new try that has never been saved, so no other tab knows of it. `open` sets this,
// and the first save clears it.
pub var is_only_here = false

// The browser keeps one game. This is that game, if it keeps this tab's from being saved. `record`
// lets the handover itself past a newer game. This looks ahead, and every later step is the calf's.
pub live other_game: Saved? = if @saved.value.obstacle_to(@game) is none {
  none
} else {
  @saved.value
}

// The number that the player has picked out to keep. It's no lesson until they roll.
pub var picked: Face? = none

// How the calf took the latest lesson of this hunt.
pub var reaction: Reaction? = none

pub live is_players_turn = @game.phase == :teaching and not @game.hunt.is_over()

fn random_sea() -> Sea { 1 + Random.below(sea_count) }

// For this long after a step or a new try, a press may be the second half of a double click. It
// mustn't take a risky roll, or teach a lesson that wasn't meant.
fn wait_out_double_click() { await sleep(400ms) }

// A new try puts its dice and their buttons where the dialog was, so they all ignore presses until
// its wait is over. A step's own wait holds up only the next step, and a number can be picked.
fn is_try_starting() -> Bool { teach_again.running }

pub fn pick(face: Face) {
  if is_try_starting() { return }
  if @is_players_turn and @game.hunt.now.dice.has(face) { @picked = face }
}

pub fn roll() {
  if @is_players_turn and @picked is some(face) { press(:choose(:keep(face))) }
}

// Takes a step of the player's, unless the last one is still waiting out a double click.
pub action press(step: Step) {
  skip if running

  if is_try_starting() { return }
  if not await ask_to_make_room() { return }
  take_step(step)
  sound.announce(@game.hunt)
  if @reaction is some(reaction) { sound.chirp(reaction) }
  await wait_out_double_click()
}

// This question is about losing the saved game, where the other three are about the one on the
// table. Returns false if the player's step mustn't go ahead.
fn ask_to_make_room() -> Bool {
  other = copy @saved.value
  if not other.would_lose_progress_to(@game) { return true }
  if await ask(:replace_saved_game) != :go_ahead { return false }
  save(given_up: other)
  true
}

pub fn advance_calf() {
  if @game.phase != :watching { return }
  take_step(if @game.hunt.is_over() { :swim_on } else { :let_calf_choose })
}

// Reads the save again, in case this tab has missed a change. That may swap the game on the table.
fn catch_up() { @saved.read_again() }

type Verdict = go_ahead | declined | lapsed

// Every question is asked here. Other tabs play on while it's open, so a yes may come too late.
fn ask(prompt: Prompt) -> Verdict {
  seen = Saved.of(@game)
  if await prompts.confirm(prompt) { catch_up_or_lapse(seen) } else { :declined }
}

// Catches up before a press or a yes that was about `seen` takes effect. That lapses if another tab
// has changed the player's choices, and the page says so.
fn catch_up_or_lapse(seen: Saved) -> Verdict {
  catch_up()
  if Saved.of(@game).has_same_choices_as(seen) { return :go_ahead }
  prompts.explain_lapse()
  :lapsed
}

fn take_step(step: Step) {
  // Saving can't tell a new try from a game that's behind, so a tab that had missed one would bring
  // back the hunts that it cleared. The step was meant for the dice that were seen, so it's
  // dropped.
  seen = Saved.of(@game)
  catch_up()
  if Saved.of(@game) != seen { return }

  before = copy @game.tree
  if not @game.apply(step) { return }
  if step == :swim_on { (@picked, @reaction) = (none, none) }
  if step is :choose(_) and @game.tree is some(after) and @game.lessons.last() is some(lesson) {
    @reaction = react(before, after, lesson)
  }

  save()
}

// If another game is in the way, this one stays unsaved, and the page says so.
fn save(given_up: Saved? = none) {
  played = @game
  @saved.change(it => it.record(played, given_up)) catch InTheWay(_) {
    catch_up()
    return
  }

  @is_only_here = false
}

fn follow_other_tab() {
  if not @saved.value.has_sea_and_water(@game.sea, @game.water) { return }
  theirs = replay(@game.sea, @game.water, @saved.value.steps)
  if not (@is_only_here and Saved.of(@game).would_lose_progress_to(theirs)) { open(theirs) }
}

fn open(take game: Game, is_new_try: Bool = false) {
  (@game, @picked, @reaction, @was_finished_earlier) = (game, none, none, false)
  @is_only_here = is_new_try
}

// Every button that puts another game on the table does it here.
fn leave_for(take game: Game, is_new_try: Bool = false) {
  open(game, is_new_try: is_new_try)

  // Show the top of the page, or as near to it as leaves the dice and their buttons in view.
  Window.scroll("html", 0, 0)
  Window.scroll_into_view("tray")
}

// This saves nothing, since the game that it opens is the saved one.
pub action go_back_to_saved_game() {
  skip if running

  must_ask = Saved.of(@game).is_under_way()
  if must_ask and await ask(:go_back) != :go_ahead { return }

  leave_for(opening_game(@saved.value, none) else return)
  link.forget()
}

pub action start_over(water: Water) {
  skip if running

  left = Saved.of(@game)
  must_ask = left.is_under_way()
  if must_ask and await ask(:start_over(water)) != :go_ahead { return }

  leave_for(Game(random_sea(), water))
  link.forget()
  save(given_up: if must_ask { left } else { none })
}

// Starts a new try at one of the player's hunts, counting from 0. It stays in the same sea, so it
// keeps any link.
pub action teach_again(index: Int) {
  skip if running

  // A try is cut from the game on the table, so that has to be up to date even if nothing is asked.
  left = Saved.of(@game)
  again = @game.taught_again_from(index)
  if catch_up_or_lapse(left) != :go_ahead { return }

  // A try keeps the earlier hunts, so even a game that's under way may have nothing to lose.
  must_ask = Saved.of(@game).would_lose_progress_to(again)
  if must_ask and await ask(:teach_again(index + 1)) != :go_ahead { return }

  leave_for(again, is_new_try: true)
  save(given_up: if must_ask { left } else { none })
  await wait_out_double_click()
}
