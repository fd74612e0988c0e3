// One hunt, from the first roll to the wave. The player and the calf hunt by these same rules.
import ./dice { Dice, Face, Wave, dice_count, reroll, wave_of }
import ./floe { Floe }

pub const max_rerolls = 3

pub type Rerolls = Int where 0 <= it <= max_rerolls

// How each die would land on the first roll, and then on each reroll.
pub type Throws = [Dice; 4]

// All that a hunter can see when it's time to choose.
pub data Situation { floe: Floe, dice: Dice, rerolls: Rerolls }

pub fn Situation.is_safe(self) -> Bool { @rerolls < @floe.safe_rolls }

pub fn Situation.best_wave(self) -> Wave { @floe.best_wave(@dice) }

// What sending the wave now would catch.
pub fn Situation.fish_in_reach(self) -> Int { @floe.fish_washed_by(@best_wave()) }

pub type Choice = send | keep(Face)

pub fn Situation.allows(self, choice: Choice) -> Bool {
  match choice {
    :send => true
    :keep(face) => @dice.has(face)
  }
}

// A choice that was made, and what the hunter saw.
pub data Move { situation: Situation, choice: Choice } where situation.allows(choice)

pub type Outcome = sent(Wave) | collapsed(Wave)

// The throws are private, so that nothing else can look at dice that are still to come.
pub type Hunt {
  throws: Throws,
  pub readonly now: Situation,
  pub readonly moves: List<Move> = [],
  pub readonly outcome: Outcome? = none,
}
  claim @outcome is not none or @now.rerolls < max_rerolls
  // Nobody ever keeps a die that wasn't rolled.
  claim every move in @moves {
    if move.choice is :keep(face) { move.situation.dice.has(face) }
  }
  claim was_rolled(@now, @throws) and every move in @moves { was_rolled(move.situation, @throws) }
  // Whether it's sent or goes by itself, the wave is the best one on the table.
  claim if @outcome is some(:sent(wave)) { @now.floe.is_best_wave(wave, @now.dice) }

// Each die shows what it landed on in one of the throws so far.
spec fn was_rolled(seen: Situation, throws: Throws) -> Bool {
  every i in 0..dice_count {
    any roll in 0..=seen.rerolls { seen.dice[i] == throws[roll][i] }
  }
}

spec fn are_all_alike(dice: Dice) -> Bool { dice.all(die => die == dice[0]) }

// A first roll of six alike leaves nothing to choose, so that wave goes at once.
pub fn Hunt.new(floe: Floe, throws: Throws) -> Hunt {
  claim result.moves.is_empty() and result.now == Situation { floe, dice: throws[0], rerolls: 0 }
  claim result.throws == throws
  claim if are_all_alike(throws[0]) {
    result.outcome is some(:sent(_))
  } else {
    result.outcome is none
  }

  now = Situation { floe, dice: throws[0], rerolls: 0 }
  Hunt { throws, now, outcome: forced_outcome(now) }
}

fn forced_outcome(now: Situation) -> Outcome? {
  has_nothing_to_roll = wave_of(now.dice, now.dice[0]).size == dice_count
  if now.rerolls == max_rerolls or has_nothing_to_roll { :sent(now.best_wave()) } else { none }
}

pub fn Hunt.is_over(self) -> Bool { @outcome is not none }

pub fn Hunt.caught(self) -> Int {
  claim 0 <= result <= @now.floe.fish()
  claim result == if @outcome is some(:sent(_)) { @now.fish_in_reach() } else { 0 }

  // Whoever hunts, no wave taller than 16 catches a fish at a reef, and none at a glacier catches a
  // fish that's above it.
  claim if @outcome is some(:sent(wave)) and @now.floe.has_reef and wave.height() > 16 {
    result == 0
  }

  claim if @outcome is some(:sent(wave)) and @now.floe.ice == :glacier {
    result
      <= @now.floe.ledges.sum(ledge => if ledge.height <= wave.height() { ledge.fish } else { 0 })
  }

  if @outcome is some(:sent(wave)) { @now.floe.fish_washed_by(wave) } else { 0 }
}

// `play`, in a form that a claim can call.
pub fn Hunt.after(self, choice: Choice) -> Hunt {
  var hunt = copy self
  _ = hunt.play(choice)
  hunt
}

// Returns false, and changes nothing, if the hunt is over or no die shows the face to keep.
pub fn Hunt.play(edit self, choice: Choice) -> Bool {
  claim result == (old @outcome is none and (old @now).allows(choice))
  claim if not result { identical(self, old self) }
  claim if result {
    @moves == old @moves + [Move { situation: old @now, choice }]
  }

  claim @now.floe == old @now.floe and @throws == old @throws
  claim if choice == :send { @now == old @now }
  claim if result and choice == :send {
    @outcome is some(:sent(_)) and @caught() == (old @now).fish_in_reach()
  }

  // The wave can always be sent, any number that was rolled can be kept, and a kept die is never
  // lost.
  claim if old @outcome is none and choice == :send { result }
  claim if old @outcome is none and choice is :keep(face) and (old @now).dice.has(face) {
    result and every i in 0..dice_count { (old @now).dice[i] != face or @now.dice[i] == face }
  }

  // Keeping uses up one roll, and the dice that weren't kept land as that throw says.
  claim if result and choice is :keep(face) {
    @now.rerolls == old @now.rerolls + 1 and every i in 0..dice_count {
      (old @now).dice[i] == face or @now.dice[i] == @throws[@now.rerolls][i]
    }
  }

  // A wave that didn't collapse goes by itself just after the third reroll, or with six alike.
  claim if result and @outcome is not some(:collapsed(_)) {
    (@outcome is some(:sent(_)))
      == (choice == :send or @now.rerolls == 3 or are_all_alike(@now.dice))
  }

  // Sending never passes over a set that would have caught more.
  claim if result and choice == :send {
    every die in (old @now).dice {
      @now.floe.fish_washed_by(wave_of((old @now).dice, die)) <= @caught()
    }
  }

  // A wave collapses just when a risky roll adds no die to it.
  claim if result and choice is :keep(face) {
    (@outcome is some(:collapsed(_)))
      == (old @now.rerolls >= @now.floe.safe_rolls
        and @now.dice.count(die => die == face) == (old @now).dice.count(die => die == face))
  }

  if @is_over() or not @now.allows(choice) { return false }
  before = @now
  @moves.push(Move { situation: before, choice })
  match choice {
    :send => @outcome = :sent(before.best_wave())
    :keep(face) => {
      @now.rerolls += 1
      @now.dice = reroll(before.dice, face, @throws[@now.rerolls])
      wave = wave_of(@now.dice, face)
      collapses = not before.is_safe() and wave == wave_of(before.dice, face)
      @outcome = if collapses { :collapsed(wave) } else { forced_outcome(@now) }
    }
  }

  true
}
