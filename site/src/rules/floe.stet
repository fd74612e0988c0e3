// An ice floe, and how many of its fish a wave washes off.
import ./dice { Dice, Wave, wave_of }

pub type Height = Int where 1 <= it <= 36
pub type Shoal = Int where 1 <= it <= 8
pub data Ledge { height: Height, fish: Shoal }

// `tips_at` is how many matching dice tip the whole floe over, whatever their number is.
pub table Ice | tips_at: Int? {
  thin        | 4
  thick       | 5
  glacier     | none
}

// The tallest wave that gets over a reef.
pub const reef_limit = 16

pub type SafeRolls = Int where 1 <= it <= 2
pub data Floe { ledges: [Ledge; 3], ice: Ice, safe_rolls: SafeRolls, has_reef: Bool = false }

pub fn Floe.fish(self) -> Int { @ledges.sum(ledge => ledge.fish) }

pub fn Floe.breaks(self, wave: Wave) -> Bool {
  claim result == (@has_reef and wave.face * wave.size > 16)

  @has_reef and wave.height() > reef_limit
}

pub fn Floe.is_tipped_by(self, wave: Wave) -> Bool {
  // Four alike tip thin ice and five tip thick ice, unless they break. Nothing tips glacier ice.
  claim result
    == (not @breaks(wave)
      and ((@ice == :thin and wave.size >= 4) or (@ice == :thick and wave.size >= 5)))

  @ice.tips_at is some(alike) and wave.size >= alike and not @breaks(wave)
}

pub fn Floe.is_washed(self, ledge: Ledge, wave: Wave) -> Bool {
  @is_tipped_by(wave) or (wave.height() >= ledge.height and not @breaks(wave))
}

pub fn Floe.fish_washed_by(self, wave: Wave) -> Int {
  claim 0 <= result <= @fish()

  // A wave that breaks gets no fish, and one that tips the ice gets them all. Any other gets the
  // ledges that it reaches.
  claim if @has_reef and wave.face * wave.size > 16 {
    result == 0
  } else if (@ice == :thin and wave.size >= 4) or (@ice == :thick and wave.size >= 5) {
    result == @fish() and result == @ledges.sum(ledge => ledge.fish)
  } else {
    result
      == @ledges.sum(ledge => if ledge.height <= wave.face * wave.size { ledge.fish } else { 0 })
  }

  @ledges.sum(ledge => if @is_washed(ledge, wave) { ledge.fish } else { 0 })
}

// The wave is one of the sets on the table, and none of the others would catch more.
pub spec fn Floe.is_best_wave(self, wave: Wave, dice: Dice) -> Bool {
  dice.has(wave.face)
    and wave == wave_of(dice, wave.face)
    and every die in dice { @fish_washed_by(wave_of(dice, die)) <= @fish_washed_by(wave) }
}

// The wave that the pod sends: the one that catches most, or the highest of those that tie.
pub fn Floe.best_wave(self, dice: Dice) -> Wave {
  claim @is_best_wave(result, dice)
  claim every die in dice {
    @fish_washed_by(wave_of(dice, die)) < @fish_washed_by(result)
      or wave_of(dice, die).height() <= result.height()
  }

  var best = wave_of(dice, dice[0])
  for die in dice {
    wave = wave_of(dice, die)
    if (@fish_washed_by(wave), wave.height()) > (@fish_washed_by(best), best.height()) {
      best = wave
    }
  }

  best
}
