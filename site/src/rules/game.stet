// A whole game: ten hunts by the player, and then ten by the calf.
import ../calf/learning { learn }
import ../calf/tree { Tree }
import ./hunt { Choice, Hunt, Move }
import ./sea { Sea, hunt_in }
import ./water { Water }

pub const hunts_per_half = 10

pub type Phase = teaching | watching | finished

// Everything that can happen in a game. The calf's step has no choice in it, so it can't be helped.
pub type Step = choose(Choice) | let_calf_choose | swim_on

pub type Game {
  pub readonly sea: Sea,
  pub readonly water: Water,
  pub readonly phase: Phase = :teaching,
  // The hunt that's on the table. It joins one of the two lists when the pod swims on from it.
  pub readonly hunt: Hunt,
  own_hunts: List<Hunt> = [],
  calf_hunts: List<Hunt> = [],
  pub readonly lessons: List<Move> = [],
  pub readonly tree: Tree? = none,
  pub readonly steps: List<Step> = [],
}
  // The tree depends on the lessons, and on nothing else.
  claim @tree == learn(@lessons)
  claim (@tree is none) == @lessons.is_empty()
  // The calf starts after exactly ten hunts, and the game ends after exactly ten more.
  claim match @phase {
    :teaching => @own_hunts.size < 10 and @calf_hunts.is_empty()
    :watching => @own_hunts.size == 10 and @calf_hunts.size < 10
    :finished => @own_hunts.size == 10 and @calf_hunts.size == 10
  }
  // The lessons are just the choices that were played in the player's hunts, in order.
  claim @lessons
    == @own_hunts.flat_map(hunt => hunt.moves) + if @phase == :teaching { @hunt.moves } else { [] }
  // The steps alone tell how far the game has got.
  claim @steps.count(step => step is :choose(_)) == @lessons.size
  claim @steps.count(step => step == :swim_on) == @own_hunts.size + @calf_hunts.size
  // The tree made every choice in the calf's hunts, so a look back can ask it for their branches.
  claim every hunt in @calf_hunts { is_played_by(hunt, @tree) }
  claim @phase == :teaching or is_played_by(@hunt, @tree)
  // No hunt is left unfinished, and no method can change one that has been left.
  claim @own_hunts.all(hunt => hunt.is_over()) and @calf_hunts.all(hunt => hunt.is_over())
  claim every method {
    begins_with(@own_hunts, old @own_hunts) and begins_with(@calf_hunts, old @calf_hunts)
  }
  // A game stays in the water that it began in, and every hunt of both halves has that water's
  // floe.
  claim every i, hunt in @own_hunts { @water.has_in_hunt(hunt.now.floe, i + 1) }
  claim every i, hunt in @calf_hunts { @water.has_in_hunt(hunt.now.floe, i + 1) }
  claim @phase != :teaching or @water.has_in_hunt(@hunt.now.floe, @own_hunts.size + 1)
  claim @phase != :watching or @water.has_in_hunt(@hunt.now.floe, @calf_hunts.size + 1)
  claim every method { @water == old @water }

spec fn is_played_by(hunt: Hunt, tree: Tree?) -> Bool {
  every move in hunt.moves {
    tree is some(grown) and move.choice == grown.decide(move.situation).choice
  }
}

spec fn begins_with(hunts: [Hunt], earlier: [Hunt]) -> Bool {
  earlier.size <= hunts.size and hunts[..earlier.size] == earlier
}

pub fn Game.new(sea: Sea, water: Water) -> Game {
  claim result.lessons.is_empty() and result.steps.is_empty() and result.own_hunts.is_empty()
  claim result.sea == sea and result.water == water and result.hunt == hunt_in(sea, water, 0)

  Game { sea, water, hunt: hunt_in(sea, water, 0) }
}

// Steps that aren't allowed are skipped, so any list gives a game that could have been played.
pub fn replay(sea: Sea, water: Water, steps: [Step]) -> Game {
  claim result.sea == sea and result.water == water

  var game = Game(sea, water)
  for step in steps {
    // The steps may have been saved with another tree, whose hunts were shorter.
    while step == :swim_on and game.apply(:let_calf_choose) {}
    _ = game.apply(step)
  }

  game
}

// Returns false, and changes nothing, if the step isn't allowed now.
pub fn Game.apply(edit self, step: Step) -> Bool {
  claim if not result { identical(self, old self) }

  // Each of the player's choices becomes one lesson, and nothing else ever does.
  claim if result and step is :choose(choice) {
    @lessons == old @lessons + [Move { situation: old @hunt.now, choice }]
  } else {
    @lessons == old @lessons
  }

  // That same choice is the one that's played.
  claim if result and step is :choose(choice) { @hunt == (old @hunt).after(choice) }

  // The player may make any legal choice in the first half, and none after it.
  claim if step is :choose(choice) {
    result
      == (old @phase == :teaching and not (old @hunt).is_over() and (old @hunt).now.allows(choice))
  }

  claim old @phase == :teaching or @phase != :teaching

  // The calf is never stuck, and does just what its tree says.
  claim if step == :let_calf_choose and not (old @lessons).is_empty() {
    result == (old @phase == :watching and not (old @hunt).is_over())
  }

  claim if result and step == :let_calf_choose {
    @tree is some(tree)
      and @hunt.moves.last() is some(move)
      and move.situation == old @hunt.now
      and move.choice == tree.decide(move.situation).choice
      and @hunt == (old @hunt).after(move.choice)
  }

  // The pod can swim on from any hunt that's over. That hunt is put away as it ended, and the next
  // is the sea's own, whatever was chosen before.
  claim if step == :swim_on {
    result == (old @phase != :finished and (old @hunt).is_over())
  }

  claim if result and step == :swim_on {
    @own_hunts + @calf_hunts == old @own_hunts + old @calf_hunts + [old @hunt]
      and @hunt
        == if @phase == :finished {
          old @hunt
        } else {
          hunt_in(@sea, @water, @own_hunts.size + @calf_hunts.size)
        }
  } else {
    @own_hunts == old @own_hunts and @calf_hunts == old @calf_hunts
  }

  // The sea, the water and the steps are all that's saved, so no step may be left out.
  claim @sea == old @sea and if result { @steps == old @steps + [step] }

  match step {
    :choose(choice) => @teach(choice)
    :let_calf_choose => @let_calf_choose()
    :swim_on => @swim_on()
  }
}

fn Game.teach(edit self, choice: Choice) -> Bool {
  situation = @hunt.now
  if @phase != :teaching or not @hunt.play(choice) { return false }
  @steps.push(:choose(choice))
  @lessons.push(Move { situation, choice })
  @tree = learn(@lessons)
  true
}

fn Game.let_calf_choose(edit self) -> Bool {
  tree = @tree else return false
  if @phase != :watching or not @hunt.play(tree.decide(@hunt.now).choice) { return false }
  @steps.push(:let_calf_choose)
  true
}

fn Game.swim_on(edit self) -> Bool {
  if @phase == :finished or not @hunt.is_over() { return false }
  @steps.push(:swim_on)
  if @phase == :teaching { @own_hunts.push(@hunt) } else { @calf_hunts.push(@hunt) }
  if @calf_hunts.size == hunts_per_half {
    @phase = :finished
    return true
  }

  if @own_hunts.size == hunts_per_half { @phase = :watching }
  @hunt = hunt_in(@sea, @water, @own_hunts.size + @calf_hunts.size)
  true
}

// A new try, at the first roll of one of the player's hunts. `index` counts them from 0.
pub fn Game.taught_again_from(self, index: Int) -> Game {
  require 0 <= index < hunts_per_half and index <= @own_hunts.size

  claim result.sea == @sea and result.water == @water and result.phase == :teaching

  // The earlier hunts stay just as they were played, and the chosen one is the sea's own again.
  claim result.hunts_by(:player) == @hunts_by(:player)[..index] + [hunt_in(@sea, @water, index)]
  claim result.hunt == hunt_in(@sea, @water, index) and result.hunts_by(:calf).is_empty()

  // The calf remembers nothing from a hunt that was cleared, since its lessons alone give its tree.
  claim result.lessons == @hunts_by(:player)[..index].flat_map(hunt => hunt.moves)

  kept = @own_hunts[..index]
  lessons = kept.flat_map(hunt => hunt.moves)
  Game {
    sea: @sea,
    water: @water,
    hunt: hunt_in(@sea, @water, index),
    own_hunts: kept,
    tree: learn(lessons),
    lessons,
    steps: steps_of(kept),
  }
}

// The steps that play these hunts of the player's, and swim on from each.
fn steps_of(hunts: [Hunt]) -> List<Step> {
  claim result.count(step => step is :choose(_)) == hunts.flat_map(hunt => hunt.moves).size
  claim result.count(step => step == :swim_on) == hunts.size

  var steps = List<Step>()
  for hunt in hunts {
    for move in hunt.moves { steps.push(:choose(move.choice)) }
    steps.push(:swim_on)
  }

  steps
}

pub type Hunter = player | calf

pub fn Game.hunter(self) -> Hunter {
  if @phase == :teaching { :player } else { :calf }
}

// A hunter's hunts so far, including the one that's on the table.
pub fn Game.hunts_by(self, hunter: Hunter) -> List<Hunt> {
  claim if hunter == :player { result.flat_map(hunt => hunt.moves) == @lessons }
  claim if hunter == :calf {
    every hunt in result { is_played_by(hunt, @tree) }
  }

  done = if hunter == :player { @own_hunts } else { @calf_hunts }
  if hunter == @hunter() and @phase != :finished { done + [@hunt] } else { done }
}

// Counts from 1 in each half.
pub fn Game.hunt_number(self) -> Int { @hunts_by(@hunter()).size }

pub fn Game.caught_by(self, hunter: Hunter) -> Int { @hunts_by(hunter).sum(hunt => hunt.caught()) }

pub fn Game.score(self) -> Int {
  // Each hunt of both halves counts once.
  claim result
    == (@own_hunts + @calf_hunts).sum(hunt => hunt.caught())
      + if @phase == :finished { 0 } else { @hunt.caught() }

  @caught_by(:player) + @caught_by(:calf)
}
