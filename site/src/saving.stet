// Only a game's sea, water and steps are saved. The dice, the score and the tree are worked out
// again from those, so a saved game can't give the calf a rule that it wasn't taught. If an earlier
// version learned another tree from them, the calf's hunts may now take more steps than were saved,
// or fewer.
import json { Json }
import ./link { Link }
import ./rules/game { Game, Step, hunts_per_half, replay }
import ./rules/sea { Sea }
import ./rules/water { Water }

// A game that was saved before there were waters is in the Open Sea.
pub data Saved { sea: Sea? = none, water: Water = :open_sea, steps: List<Step> = [] }
pub Saved is Json

pub fn Saved.of(game: Game) -> Saved {
  claim result.sea == game.sea and result.water == game.water and result.steps == game.steps
  claim result.is_under_way() == (game.phase != :finished and not game.lessons.is_empty())

  Saved { sea: game.sea, water: game.water, steps: game.steps }
}

// The game to open with. A link comes before a game that was saved in another sea or water.
pub fn opening_game(saved: Saved, linked: Link?) -> Game? {
  claim (result is none) == (linked is none and saved.sea is none)
  claim if result is some(game) {
    if linked is some(link) {
      game.sea == link.sea and game.water == link.water
    } else {
      game.sea == saved.sea and game.water == saved.water
    }
  }

  // Saved steps are never played in any water but their own.
  claim if result is some(game) and game.water != saved.water { game.steps.is_empty() }

  if linked is some(link) and not saved.is_in(link.sea, link.water) {
    return Game(link.sea, link.water)
  }

  replay(try saved.sea, saved.water, saved.steps)
}

// The calf has had a lesson, and the game isn't over. Counting is much quicker than a replay.
pub fn Saved.is_under_way(self) -> Bool {
  @sea is not none
    and @steps.count(step => step is :choose(_)) > 0
    and @hunts_left_behind() < 2 * hunts_per_half
}

// The steps that are the same whatever the tree: the player's choices, and the end of each hunt.
fn Saved.course(self) -> List<Step> {
  claim result == @steps.filter(step => step is :choose(_) | :swim_on)

  @steps.filter(step => step != :let_calf_choose)
}

fn Saved.choices(self) -> List<Step> {
  claim result == @steps.filter(step => step is :choose(_))

  @steps.filter(step => step is :choose(_))
}

// The player's choices settle everything else, so the pod and the calf can go on, and it's still
// the same game. With one choice more or less, it's another.
pub fn Saved.is_same_game_as(self, other: Saved) -> Bool {
  @sea == other.sea and @water == other.water and @choices() == other.choices()
}

fn Saved.hunts_left_behind(self) -> Int { @steps.count(step => step == :swim_on) }

// Handing over is the player's last step, and any after that are the calf's.
fn Saved.has_calf_begun(self) -> Bool {
  @steps.has(:let_calf_choose) or @hunts_left_behind() > hunts_per_half
}

// How many steps the calf has taken in the hunt that's on the table.
fn Saved.calf_steps(self) -> Int {
  claim 0 <= result <= @steps.size
  claim every i in @steps.size - result..@steps.size { @steps[i] == :let_calf_choose }
  claim result == @steps.size or @steps[@steps.size - result - 1] != :let_calf_choose

  @steps.size - 1 - (@steps.find_last_where(step => step != :let_calf_choose) else -1)
}

// `later` is this same game, with no choice or hunt missing or changed.
spec fn Saved.lives_on_in(self, later: Saved?) -> Bool {
  later is some(game)
    and game.sea == @sea
    and game.water == @water
    and game.course().size >= @course().size
    and every i, step in @course() { game.course()[i] == step }
}

pub data InTheWay {}

// `given_up` is a game that the player has agreed to lose.
pub fn Saved.record(edit self, game: Game, given_up: Saved?) {
  spec is_agreed = given_up is some(left) and (old self).is_same_game_as(left)
  spec is_wanted = (old self).is_under_way() and not is_agreed
  spec would_bring_back = Saved.of(game).has_calf_begun() and (old self).shuts_out_calf_of(game)

  // The calf's place in a hunt that isn't over would go back.
  spec would_rewind = not game.hunt.is_over()
    and Saved.of(game).course() == (old self).course()
    and Saved.of(game).calf_steps() < (old self).calf_steps()

  // A game that's under way never loses a choice or a hunt, unless the player has given it up.
  claim if is_wanted { (old self).lives_on_in(self) }

  // Nor is it rewound, and a calf can't save over any other game. Nothing else stops a game from
  // being saved in full.
  spec would_lose = is_wanted and (would_rewind or not (old self).lives_on_in(Saved.of(game)))
  claim succeeds == (is_agreed or not (would_lose or would_bring_back))
  claim self == if succeeds { Saved.of(game) } else { old self }

  played = Saved.of(game)
  is_given_up = given_up is some(left) and @is_same_game_as(left)
  is_shut_out = played.has_calf_begun() and @shuts_out_calf_of(game)
  if (@is_in_the_way_of(game) or is_shut_out) and not is_given_up { fail InTheWay {} }
  self = played
}

// A game is saved when it's handed over. So if another holds the save now, even one that has no
// lesson or is finished, the player has left this one, and its calf mustn't bring it back.
pub fn Saved.shuts_out_calf_of(self, game: Game) -> Bool {
  is_this_game = @is_same_game_as(Saved.of(game)) and @hunts_left_behind() >= hunts_per_half
  game.phase != :teaching and @sea is not none and not is_this_game
}

pub fn Saved.is_in_the_way_of(self, game: Game) -> Bool {
  played = Saved.of(game)
  is_calf_further_on =
    @course() == played.course() and @calf_steps() > played.calf_steps() and not game.hunt.is_over()
  @is_under_way() and (is_calf_further_on or not @is_start_of(played))
}

fn Saved.is_start_of(self, later: Saved) -> Bool {
  @sea == later.sea and @water == later.water and later.course().starts_with(@course())
}

// The same sea in another water is another game.
pub fn Saved.is_in(self, sea: Sea, water: Water) -> Bool { @sea == sea and @water == water }

// However far the calf gets while the player is being asked, a yes still makes room.
pub proof fn calf_never_cancels_a_yes(asked: Saved, calf_steps: [Step], found: Saved, next: Game) {
  require calf_steps.all(step => step is :let_calf_choose | :swim_on)
  require found.sea == asked.sea and found.water == asked.water
  require found.steps == asked.steps + calf_steps

  claim found.after_recording(next, asked) == Saved.of(next)
}

// Whatever game holds the save, it's still there after a step of any tab's calf, with the same
// choices. If it's a game or a new try that's still being taught, it isn't touched at all.
pub proof fn calf_never_brings_a_game_back(saved: Saved, game: Game, step: Step) {
  require saved.sea is not none and game.phase == :watching

  claim if after_step(game, step) is some(later) {
    now = saved.after_recording(later, none)
    now.sea == saved.sea
      and now.water == saved.water
      and now.steps.filter(it => it is :choose(_)) == saved.steps.filter(it => it is :choose(_))
      and (now == saved or saved.steps.count(it => it == :swim_on) >= 10)
  }
}

spec fn Saved.after_recording(self, game: Game, given_up: Saved?) -> Saved {
  var saved = copy self
  _ = saved.record(game, given_up) catch InTheWay(_) { return self }
  saved
}

spec fn after_step(game: Game, step: Step) -> Game? {
  var later = copy game
  if later.apply(step) { later } else { none }
}
