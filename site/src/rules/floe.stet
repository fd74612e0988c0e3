// An ice floe, and how many of its fish a wave washes off.
import ./dice { Dice, Wave, wave_of }

pub type Height = Int where 1 <= it <= 36
pub type Shoal = Int where 1 <= it <= 8
pub data Ledge { height: Height, fish: Shoal }

// `tips_at` is how many matching dice tip the whole floe over, whatever their number is.
pub table Ice | tips_at: Int {
  thin        | 4
  thick       | 5
}

pub type SafeRolls = Int where 1 <= it <= 2
pub data Floe { ledges: [Ledge; 3], ice: Ice, safe_rolls: SafeRolls }

pub fn Floe.fish(self) -> Int { @ledges.sum(ledge => ledge.fish) }

pub fn Floe.is_tipped_by(self, wave: Wave) -> Bool { wave.size >= @ice.tips_at }

pub fn Floe.is_washed(self, ledge: Ledge, wave: Wave) -> Bool {
  @is_tipped_by(wave) or wave.height() >= ledge.height
}

pub fn Floe.fish_washed_by(self, wave: Wave) -> Int {
  claim 0 <= result <= @fish()

  // Four alike tip thin ice and five tip thick ice. Any other wave gets the ledges that it reaches.
  claim if wave.size >= (if @ice == :thin { 4 } else { 5 }) {
    result == @fish() and result == @ledges.sum(ledge => ledge.fish)
  } else {
    result
      == @ledges.sum(ledge => if ledge.height <= wave.face * wave.size { ledge.fish } else { 0 })
  }

  @ledges.sum(ledge => if @is_washed(ledge, wave) { ledge.fish } else { 0 })
}

// The wave is one of the sets on the table, and none of the others would catch more.
pub spec fn Floe.is_best_wave(self, wave: Wave, dice: Dice) -> Bool {
  dice.has(wave.face)
    and wave == wave_of(dice, wave.face)
    and every die in dice { @fish_washed_by(wave_of(dice, die)) <= @fish_washed_by(wave) }
}

// The wave that the pod sends: the one that catches most, or the highest of those that tie.
pub fn Floe.best_wave(self, dice: Dice) -> Wave {
  claim @is_best_wave(result, dice)

  var best = wave_of(dice, dice[0])
  for die in dice {
    wave = wave_of(dice, die)
    if (@fish_washed_by(wave), wave.height()) > (@fish_washed_by(best), best.height()) {
      best = wave
    }
  }

  best
}
