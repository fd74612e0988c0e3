// Only a game's sea, water and steps are saved. The dice, the score and the tree are worked out
// again from those, so a saved game can't give the calf a rule that it wasn't taught. If an earlier
// version learned another tree from them, the calf's hunts may now take more steps than were saved,
// or fewer.
import json { Json }
import ./link { Link }
import ./rules/game { Game, Step, hunts_per_half, replay }
import ./rules/sea { Sea }
import ./rules/water { Water }

// A game that was saved before there were waters is in the Open Sea.
pub data Saved { sea: Sea? = none, water: Water = :open_sea, steps: List<Step> = [] }
pub Saved is Json

pub fn Saved.of(game: Game) -> Saved {
  claim result.sea == game.sea and result.water == game.water and result.steps == game.steps
  claim result.is_under_way() == (game.phase != :finished and not game.lessons.is_empty())

  Saved { sea: game.sea, water: game.water, steps: game.steps }
}

// The game to open with. A link comes before a game that was saved in another sea or water.
pub fn opening_game(saved: Saved, linked: Link?) -> Game? {
  claim (result is none) == (linked is none and saved.sea is none)
  claim if result is some(game) {
    if linked is some(link) {
      game.sea == link.sea and game.water == link.water
    } else {
      game.sea == saved.sea and game.water == saved.water
    }
  }

  // Saved steps are never played in any water but their own.
  claim if result is some(game) and game.water != saved.water { game.steps.is_empty() }

  if linked is some(link) and not saved.has_sea_and_water(link.sea, link.water) {
    return Game(link.sea, link.water)
  }

  replay(try saved.sea, saved.water, saved.steps)
}

// The calf has had a lesson, and the game isn't over. Counting is much quicker than a replay.
pub fn Saved.is_under_way(self) -> Bool {
  @sea is not none
    and @steps.count(step => step is :choose(_)) > 0
    and @hunts_left_behind() < 2 * hunts_per_half
}

// The steps that are the same whatever the tree: the player's choices, and the end of each hunt.
fn Saved.course(self) -> List<Step> {
  claim result == @steps.filter(step => step is :choose(_) | :swim_on)

  @steps.filter(step => step != :let_calf_choose)
}

fn Saved.choices(self) -> List<Step> {
  claim result == @steps.filter(step => step is :choose(_))

  @steps.filter(step => step is :choose(_))
}

fn Saved.hunts_left_behind(self) -> Int { @steps.count(step => step == :swim_on) }

// Handing over is the player's last step, and any after that are the calf's.
fn Saved.has_calf_begun(self) -> Bool {
  @steps.has(:let_calf_choose) or @hunts_left_behind() > hunts_per_half
}

// How many steps the calf has taken in the hunt that's on the table.
fn Saved.calf_steps(self) -> Int {
  claim 0 <= result <= @steps.size
  claim every i in @steps.size - result..@steps.size { @steps[i] == :let_calf_choose }
  claim result == @steps.size or @steps[@steps.size - result - 1] != :let_calf_choose

  @steps.size - 1 - (@steps.find_last_where(step => step != :let_calf_choose) else -1)
}

// The two have the same floes and dice, whatever was done with them. The same sea in another water
// is another game.
pub fn Saved.has_sea_and_water(self, sea: Sea, water: Water) -> Bool {
  @sea == sea and @water == water
}

// The two are one game, though either may be further on. The player's choices in a sea and water
// settle everything else, so the pod and the calf can go on. With one choice more or less, it's
// another game.
pub fn Saved.has_same_choices_as(self, other: Saved) -> Bool {
  @sea == other.sea and @water == other.water and @choices() == other.choices()
}

// This game is under way, and if `next` took its place, it would lose a choice, a hunt, or the
// calf's place in a hunt that isn't over. That needs the player's yes. It's asked of the saved game
// before a save, and of the game on the table, saved or not, before that's swapped for another.
pub fn Saved.would_lose_progress_to(self, next: Game) -> Bool {
  later = Saved.of(next)
  is_carried_on = @has_sea_and_water(next.sea, next.water) and later.course().starts_with(@course())
  is_calf_further_on =
    @course() == later.course() and @calf_steps() > later.calf_steps() and not next.hunt.is_over()
  @is_under_way() and (is_calf_further_on or not is_carried_on)
}

// `game` has been handed over, and so was saved then, but this game holds the save now. Even if it
// has no lesson or is finished, the player has left `game` for it.
fn Saved.has_superseded(self, game: Game) -> Bool {
  is_this_game = @has_same_choices_as(Saved.of(game)) and @hunts_left_behind() >= hunts_per_half
  game.phase != :teaching and @sea is not none and not is_this_game
}

pub type Obstacle = progress_to_lose | superseded

// Why this save keeps `game` from being saved as it goes on. Both `record` and the page's notice go
// by this.
pub fn Saved.obstacle_to(self, game: Game) -> Obstacle? {
  if @would_lose_progress_to(game) { return :progress_to_lose }
  if @has_superseded(game) { :superseded } else { none }
}

// `later` is this same game, with no choice or hunt missing or changed.
spec fn Saved.lives_on_in(self, later: Saved?) -> Bool {
  later is some(game)
    and game.sea == @sea
    and game.water == @water
    and game.course().size >= @course().size
    and every i, step in @course() { game.course()[i] == step }
}

pub data InTheWay {}

// `given_up` is a game that the player has agreed to lose.
pub fn Saved.record(edit self, game: Game, given_up: Saved?) {
  spec is_agreed = given_up is some(left) and (old self).has_same_choices_as(left)
  spec is_wanted = (old self).is_under_way() and not is_agreed
  spec would_bring_back = Saved.of(game).has_calf_begun() and (old self).has_superseded(game)

  // The calf's place in a hunt that isn't over would go back.
  spec would_rewind = not game.hunt.is_over()
    and Saved.of(game).course() == (old self).course()
    and Saved.of(game).calf_steps() < (old self).calf_steps()

  // A game that's under way never loses a choice or a hunt, unless the player has given it up.
  claim if is_wanted { (old self).lives_on_in(self) }

  // Nor is it rewound, and a calf can't save over any other game. Nothing else stops a game from
  // being saved in full.
  spec would_lose = is_wanted and (would_rewind or not (old self).lives_on_in(Saved.of(game)))
  claim succeeds == (is_agreed or not (would_lose or would_bring_back))
  claim self == if succeeds { Saved.of(game) } else { old self }

  played = Saved.of(game)
  is_given_up = given_up is some(left) and @has_same_choices_as(left)
  is_refused = match @obstacle_to(game) {
    none => false
    some(:progress_to_lose) => true

    // A calf mustn't bring back a game that was left, but handing over is the player's own step.
    some(:superseded) => played.has_calf_begun()
  }

  if is_refused and not is_given_up { fail InTheWay {} }
  self = played
}

// However far the calf gets while the player is being asked, a yes still makes room.
pub proof fn calf_never_cancels_a_yes(asked: Saved, calf_steps: [Step], found: Saved, next: Game) {
  require calf_steps.all(step => step is :let_calf_choose | :swim_on)
  require found.sea == asked.sea and found.water == asked.water
  require found.steps == asked.steps + calf_steps

  claim found.after_recording(next, asked) == Saved.of(next)
}

// Whatever game holds the save, it's still there after a step of any tab's calf, with the same
// choices. If it's a game or a new try that's still being taught, it isn't touched at all.
pub proof fn calf_never_brings_a_game_back(saved: Saved, game: Game, step: Step) {
  require saved.sea is not none and game.phase == :watching

  claim if after_step(game, step) is some(later) {
    now = saved.after_recording(later, none)
    now.sea == saved.sea
      and now.water == saved.water
      and now.steps.filter(it => it is :choose(_)) == saved.steps.filter(it => it is :choose(_))
      and (now == saved or saved.steps.count(it => it == :swim_on) >= 10)
  }
}

spec fn Saved.after_recording(self, game: Game, given_up: Saved?) -> Saved {
  var saved = copy self
  _ = saved.record(game, given_up) catch InTheWay(_) { return self }
  saved
}

spec fn after_step(game: Game, step: Step) -> Game? {
  var later = copy game
  if later.apply(step) { later } else { none }
}
