// Values that several test files share.
import random
import ../calf/habit { Habit }
import ../calf/tree { Tree }
import ./dice { Dice }
import ./floe { Floe, Ledge }
import ./game { Game, Step }
import ./hunt { Choice, Move, Rerolls, Situation }
import ./sea { Sea, hunt_in }
import ./water { Water }

// Its shoals are 1, 2 and 4, so a catch tells which ledges were washed.
pub const thick_floe = Floe {
  ledges: [
    Ledge { height: 8, fish: 1 },
    Ledge { height: 15, fish: 2 },
    Ledge { height: 20, fish: 4 },
  ],
  ice: :thick,
  safe_rolls: 1,
}

pub const thin_floe = Floe { ..thick_floe, ice: :thin }
pub const glacier_floe = Floe { ..thick_floe, ice: :glacier }
pub const reef_floe = Floe { ..thin_floe, has_reef: true }

// A choice on the thick floe, where only the first reroll is safe.
pub fn lesson(dice: Dice, rerolls: Rerolls, choice: Choice) -> Move {
  Move { situation: Situation { floe: thick_floe, dice, rerolls }, choice }
}

pub fn lessons_from(
  sea: Sea,
  water: Water,
  hunts: Int,
  choose: fn(Situation) -> Choice,
) -> List<Move> {
  var lessons = List<Move>()
  for index in 0..hunts {
    var hunt = hunt_in(sea, water, index)
    while not hunt.is_over() { expect hunt.play(choose(hunt.now)) }
    lessons.extend(hunt.moves)
  }

  lessons
}

// Sends one time in four, and otherwise keeps a die at random.
fn whim(edit rng: random.Rng, now: Situation) -> Choice {
  if rng.below(4) == 0 { :send } else { :keep(now.dice[rng.below(6)]) }
}

pub fn muddled_lessons(sea: Sea, hunts: Int, water: Water = :open_sea) -> List<Move> {
  var rng = random.new(sea)
  lessons_from(sea, water, hunts, now => whim(edit rng, now))
}

// Teaches ten hunts. `choose` is asked before every step, even once a hunt is over, and the pinned
// games of `taught_by_whim` depend on the numbers that it draws then.
pub fn taught_by(sea: Sea, water: Water, choose: fn(Game) -> Choice) -> Game {
  var game = Game(sea, water)
  while game.phase == :teaching {
    choice = choose(game)
    expect game.apply(if game.hunt.is_over() { :swim_on } else { :choose(choice) })
  }

  game
}

// Keeps the biggest set while it's safe to roll, and then sends the wave.
pub fn taught_carefully(sea: Sea, water: Water = :open_sea) -> Game {
  taught_by(sea, water, game => {
    now = game.hunt.now
    if now.is_safe() { Habit.biggest_set.choose(now.dice) } else { :send }
  })
}

// The same way of choosing, as a tree.
pub const careful: Tree = :ask(:is_safe, :rule(:biggest_set), :rule(:send))

// Keeps the die in each place in turn, which gives the calf as much to puzzle over as it can get.
pub fn taught_never_to_send(sea: Sea) -> Game {
  taught_by(sea, :open_sea, game => :keep(game.hunt.now.dice[game.steps.size % 6]))
}

// Chooses at random, which leaves many trees tied for the best.
pub fn taught_by_whim(sea: Sea, water: Water = :open_sea) -> Game {
  var rng = random.new(sea)
  taught_by(sea, water, game => whim(edit rng, game.hunt.now))
}

// Each word of a script is a hunt, with the numbers that are kept in it, and S for send.
pub fn steps_in(script: Str) -> List<Step> {
  var steps = List<Step>()
  for hunt in script.words() {
    for letter in hunt.bytes {
      choice: Choice = if letter.to_digit(10) is some(face) { :keep(Int(face)) } else { :send }
      steps.push(:choose(choice))
    }

    steps.push(:swim_on)
  }

  steps
}

pub fn taught_by_script(sea: Sea, water: Water, script: Str) -> Game {
  var game = Game(sea, water)
  for step in steps_in(script) { expect game.apply(step) }
  game
}

pub fn taught_to_send(sea: Sea, water: Water) -> Game {
  taught_by_script(sea, water, "S ".repeat(10))
}

// Keeps the 2s in sea 200's first roll, and otherwise always sends.
pub fn taught_one_keep() -> Game { taught_by_script(200, :open_sea, "2S" + " S".repeat(9)) }

// Two games in sea 9 in the Crossing, which differ only in hunt 7.
const first_six_hunts = "6S 33 6S 33S S 44S"
pub const mended_from_hunt_7 = "666 333 6S 333"
pub const misleading_script = "{first_six_hunts} 122 333 6S 333"

// Every choice fits its tree, and it ends with 127 fish.
pub fn taught_in_the_crossing() -> Game {
  taught_by_script(9, :crossing, "{first_six_hunts} {mended_from_hunt_7}")
}

// It ends with 90 fish. With fewer than ten hunts, it's still being taught.
pub fn misled_in_hunt_7(hunts: Int = 10) -> Game {
  taught_by_script(9, :crossing, misleading_script.words().list()[..hunts].join(" "))
}

pub fn played_out(take game: Game) -> Game {
  var rest = game
  while rest.phase == :watching {
    expect rest.apply(if rest.hunt.is_over() { :swim_on } else { :let_calf_choose })
  }

  rest
}
