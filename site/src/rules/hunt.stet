// One hunt, from the first roll to the wave. The player and the calf hunt by these same rules.
import ./dice { Dice, Face, Wave, dice_count, reroll, wave_of }
import ./floe { Floe }

pub const max_rerolls = 3

pub type Rerolls = Int where 0 <= it <= max_rerolls

// How each die would land on the first roll, and then on each reroll.
pub type Throws = [Dice; 4]

// All that a hunter can see when it's time to choose.
pub data Situation { floe: Floe, dice: Dice, rerolls: Rerolls }

pub fn Situation.is_safe(self) -> Bool { @rerolls < @floe.safe_rolls }

pub fn Situation.best_wave(self) -> Wave { @floe.best_wave(@dice) }

// What sending the wave now would catch.
pub fn Situation.fish_in_reach(self) -> Int { @floe.fish_washed_by(@best_wave()) }

pub type Choice = send | keep(Face)

pub fn Situation.allows(self, choice: Choice) -> Bool {
  match choice {
    :send => true
    :keep(face) => @dice.has(face)
  }
}

// A choice that was made, and what the hunter saw.
pub data Move { situation: Situation, choice: Choice } where situation.allows(choice)

pub type Outcome = sent(Wave) | collapsed(Wave)

// The throws are private, so that nothing else can look at dice that are still to come.
pub type Hunt {
  throws: Throws,
  pub readonly now: Situation,
  pub readonly moves: List<Move> = [],
  pub readonly outcome: Outcome? = none,
}
  claim @outcome is not none or @now.rerolls < max_rerolls
  // Nobody ever keeps a die that wasn't rolled.
  claim every move in @moves {
    if move.choice is :keep(face) { move.situation.dice.has(face) }
  }

// A first roll of six alike leaves nothing to choose, so that wave goes at once.
pub fn Hunt.new(floe: Floe, throws: Throws) -> Hunt {
  claim result.moves.is_empty() and result.now == Situation { floe, dice: throws[0], rerolls: 0 }

  now = Situation { floe, dice: throws[0], rerolls: 0 }
  Hunt { throws, now, outcome: forced_outcome(now) }
}

fn forced_outcome(now: Situation) -> Outcome? {
  has_nothing_to_roll = wave_of(now.dice, now.dice[0]).size == dice_count
  if now.rerolls == max_rerolls or has_nothing_to_roll { :sent(now.best_wave()) } else { none }
}

pub fn Hunt.is_over(self) -> Bool { @outcome is not none }

pub fn Hunt.caught(self) -> Int {
  claim 0 <= result <= @now.floe.fish()

  if @outcome is some(:sent(wave)) { @now.floe.fish_washed_by(wave) } else { 0 }
}

// Returns false, and changes nothing, if the hunt is over or no die shows the face to keep.
pub fn Hunt.play(edit self, choice: Choice) -> Bool {
  claim result == (old @outcome is none and (old @now).allows(choice))
  claim if not result { identical(self, old self) }
  claim if result {
    @moves == old @moves + [Move { situation: old @now, choice }]
  }

  claim @now.floe == old @now.floe
  claim if result and choice == :send { @is_over() and @caught() == (old @now).fish_in_reach() }

  // Any number that was rolled can be kept, and a kept die is never lost.
  claim if old @outcome is none and choice is :keep(face) and (old @now).dice.has(face) {
    result and every i in 0..dice_count { (old @now).dice[i] != face or @now.dice[i] == face }
  }

  // Sending never passes over a set that would have caught more.
  claim if result and choice == :send {
    every die in (old @now).dice {
      @now.floe.fish_washed_by(wave_of((old @now).dice, die)) <= @caught()
    }
  }

  // A wave collapses just when a risky roll adds no die to it.
  claim if result and choice is :keep(face) {
    (@outcome is some(:collapsed(_)))
      == (old @now.rerolls >= @now.floe.safe_rolls
        and @now.dice.count(die => die == face) == (old @now).dice.count(die => die == face))
  }

  if @is_over() or not @now.allows(choice) { return false }
  before = @now
  @moves.push(Move { situation: before, choice })
  match choice {
    :send => @outcome = :sent(before.best_wave())
    :keep(face) => {
      @now.rerolls += 1
      @now.dice = reroll(before.dice, face, @throws[@now.rerolls])
      wave = wave_of(@now.dice, face)
      collapses = not before.is_safe() and wave == wave_of(before.dice, face)
      @outcome = if collapses { :collapsed(wave) } else { forced_outcome(@now) }
    }
  }

  true
}
