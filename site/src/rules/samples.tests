// Values that several test files share.
import random
import ../calf/habit { Habit }
import ./dice { Dice }
import ./floe { Floe, Ledge }
import ./game { Game }
import ./hunt { Choice, Move, Rerolls, Situation }
import ./sea { Sea, hunt_in }
import ./water { Water }

// Its shoals are 1, 2 and 4, so a catch tells which ledges were washed.
pub const thick_floe = Floe {
  ledges: [
    Ledge { height: 8, fish: 1 },
    Ledge { height: 15, fish: 2 },
    Ledge { height: 20, fish: 4 },
  ],
  ice: :thick,
  safe_rolls: 1,
}

pub const thin_floe = Floe { ..thick_floe, ice: :thin }
pub const glacier_floe = Floe { ..thick_floe, ice: :glacier }
pub const reef_floe = Floe { ..thin_floe, has_reef: true }

// A choice on the thick floe, where only the first reroll is safe.
pub fn lesson(dice: Dice, rerolls: Rerolls, choice: Choice) -> Move {
  Move { situation: Situation { floe: thick_floe, dice, rerolls }, choice }
}

pub fn lessons_from(
  sea: Sea,
  water: Water,
  hunts: Int,
  choose: fn(Situation) -> Choice,
) -> List<Move> {
  var lessons = List<Move>()
  for index in 0..hunts {
    var hunt = hunt_in(sea, water, index)
    while not hunt.is_over() { expect hunt.play(choose(hunt.now)) }
    lessons.extend(hunt.moves)
  }

  lessons
}

pub fn muddled_lessons(sea: Sea, hunts: Int, water: Water = :open_sea) -> List<Move> {
  var rng = random.new(sea)
  lessons_from(sea, water, hunts, now => if rng.below(4) == 0 {
    :send
  } else {
    :keep(now.dice[rng.below(6)])
  })
}

// Keeps the biggest set while it's safe to roll, and then sends the wave.
pub fn taught_carefully(sea: Sea, water: Water = :open_sea) -> Game {
  var game = Game(sea, water)
  while game.phase == :teaching {
    now = game.hunt.now
    choice = if now.is_safe() { Habit.biggest_set.choose(now.dice) } else { :send }
    expect game.apply(if game.hunt.is_over() { :swim_on } else { :choose(choice) })
  }

  game
}

// Keeps any old die and never stops, which gives the calf as much to puzzle over as it can get.
pub fn taught_at_random(sea: Sea) -> Game {
  var game = Game(sea, :open_sea)
  while game.phase == :teaching {
    face = game.hunt.now.dice[game.steps.size % 6]
    expect game.apply(if game.hunt.is_over() { :swim_on } else { :choose(:keep(face)) })
  }

  game
}

// Sends now and then, and otherwise keeps any die. That leaves many trees tied for the best.
pub fn taught_by_whim(sea: Sea, water: Water = :open_sea) -> Game {
  var game = Game(sea, water), rng = random.new(sea)
  while game.phase == :teaching {
    choice: Choice = if rng.below(4) == 0 { :send } else { :keep(game.hunt.now.dice[rng.below(6)]) }
    expect game.apply(if game.hunt.is_over() { :swim_on } else { :choose(choice) })
  }

  game
}

// Keeps the 2s in sea 200's first roll, and otherwise always sends.
pub fn taught_one_keep() -> Game {
  var game = Game(200, :open_sea)
  expect game.apply(:choose(:keep(2)))
  while game.phase == :teaching {
    expect game.apply(if game.hunt.is_over() { :swim_on } else { :choose(:send) })
  }

  game
}

// Each word is a hunt, with the numbers that are kept in it, and S for send.
pub fn taught_by_script(sea: Sea, water: Water, script: Str) -> Game {
  var game = Game(sea, water)
  for hunt in script.words() {
    for letter in hunt.bytes {
      choice: Choice = if letter.to_digit(10) is some(face) { :keep(Int(face)) } else { :send }
      expect game.apply(:choose(choice))
    }

    expect game.apply(:swim_on)
  }

  game
}

pub fn taught_to_send(sea: Sea, water: Water) -> Game {
  taught_by_script(sea, water, "S ".repeat(10))
}

pub fn taught_in_the_crossing() -> Game {
  taught_by_script(9, :crossing, "6S 33 6S 33S S 44S 666 333 6S 333")
}

pub fn misled_in_hunt_7() -> Game {
  taught_by_script(9, :crossing, "6S 33 6S 33S S 44S 122 333 6S 333")
}

pub fn played_out(take game: Game) -> Game {
  var rest = game
  while rest.phase == :watching {
    expect rest.apply(if rest.hunt.is_over() { :swim_on } else { :let_calf_choose })
  }

  rest
}
