// What the picture should show, and how far it has got with showing it.
import ../calf/reaction { Reaction }
import ../rules/dice { Wave }
import ../rules/floe { Floe }
import ../rules/game { Hunter }
import ../rules/hunt { Outcome }

pub const width = 800.0
pub const height = 420.0
pub const waterline = 270.0
pub const reef_x = 405.0

const wave_start = 290.0
const wave_speed = 430.0

// A wave that's too tall breaks when its crest gets here, just short of the reef.
const break_x = reef_x - 35.0

// A wave that goes by itself needs a moment to reach its last height.
const wind_up = 0.35

pub data Stage {
  hunter: Hunter,
  number: Int,
  floe: Floe,
  wave: Wave,
  outcome: Outcome?,
  reaction: Reaction? = none,
  is_finale: Bool = false,
}

pub fn Stage.is_too_tall(self) -> Bool { @floe.breaks(@wave) }

// How far above the water a height is drawn. Waves that top every ledge are squeezed to fit.
pub fn rise(wave_height: F64) -> F64 {
  min(wave_height, 26.0) * 8.0 + max(wave_height - 26.0, 0.0) * 2.0
}

pub data Motion {
  stage: Stage,
  // These three are in seconds.
  time: F64 = 0.0,
  since_arrival: F64 = 0.0,
  since_outcome: F64 = 0.0,
  // These three glide toward what the stage says.
  wave_height: F64 = 0.0,
  wave_size: F64 = 0.0,
  night: F64 = 0.0,
  // Where the picture is cut off. A short window crops some of its deep water.
  bottom: F64 = height,
}

// The picture once everything has come to rest.
pub fn settled(stage: Stage) -> Motion {
  var motion = Motion { stage }
  motion.advance(stage, 60.0)
  motion
}

pub fn Motion.advance(edit self, stage: Stage, seconds: F64) {
  if stage.number != @stage.number or stage.floe != @stage.floe {
    (@since_arrival, @since_outcome, @wave_height, @wave_size) = (0.0, 0.0, 0.0, 0.0)
  }

  @stage = stage
  @time += seconds
  @since_arrival += seconds
  @since_outcome = if stage.outcome is none { 0.0 } else { @since_outcome + seconds }

  is_spent = stage.outcome is some(:collapsed(_)) or @since_break() > 0.0
  wave = if is_spent { Wave { face: 1, size: 0 } } else { stage.wave }
  @wave_height = glide(@wave_height, F64(wave.height()), 6.0 * seconds)
  @wave_size = glide(@wave_size, F64(wave.size), 4.0 * seconds)
  @night = glide(@night, if stage.hunter == :calf { 1.0 } else { 0.0 }, 1.5 * seconds)
}

// Where the wave's crest is. It stands still until it's sent, and a reef may stop it.
pub fn Motion.crest_x(self) -> F64 {
  if @stage.is_too_tall() { min(@unhindered_x(), break_x) } else { @unhindered_x() }
}

fn Motion.unhindered_x(self) -> F64 {
  if @stage.outcome is some(:sent(_)) {
    wave_start + wave_speed * max(@since_outcome - wind_up, 0.0)
  } else {
    wave_start
  }
}

// The seconds since the wave broke on the reef, or 0 if it hasn't.
pub fn Motion.since_break(self) -> F64 { (@unhindered_x() - @crest_x()) / wave_speed }

// The seconds since the crest passed x, or 0 if it hasn't.
pub fn Motion.since_crest_passed(self, x: F64) -> F64 { max(@crest_x() - x, 0.0) / wave_speed }

// How much of the way to a new floe is still to be swum, from 1 down to 0.
pub fn Motion.distance(self) -> F64 { (-5.0 * @since_arrival).exp() }

// How far to the right of its place that leaves the floe.
pub fn Motion.drift(self) -> F64 { 420.0 * @distance() }

fn glide(from: F64, to: F64, effort: F64) -> F64 { blend(to, from, (-effort).exp()) }

pub fn blend(from: F64, to: F64, share: F64) -> F64 { from + (to - from) * share }

// A number from 0 to 1 that looks random, but is the same in every frame.
pub fn scatter(index: Int) -> F64 {
  noise = (F64(index) * 127.1 + 3.7).sin() * 43758.5453
  noise - noise.floor()
}
