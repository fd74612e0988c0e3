// The floe, its ledges and its fish.
import browser
import ../rules/floe { Floe, Ledge }
import ./pen { Pen, Pose, fill_oval, fill_shape, posed, use_fade, write }
import ./stage { Motion, rise, scatter, waterline }

// The floe is drawn around its middle, at the waterline.
const floe_x = 600.0
const ledge_width = 104.0
const half_width = 1.5 * ledge_width

const fish_body = "M15 0C10-8-2-9-9-2L-16-7-14 0-16 7-9 2C-2 9 10 8 15 0Z"
const fish_belly = "M14 1C9 8-2 8-8 2Z"

// A glacier's wall rises behind its ledges, and runs on out of the picture.
const wall =
  "M-150 0L-146-104-118-138-92-128-64-190-30-204-4-192 30-246 74-256 104-246 140-274H210V0Z"

const wall_snow =
  "M-146-104L-118-138-92-128-64-190-30-204-4-192 30-246 74-256 104-246 140-274H210V-254"
    + "L150-256 108-232 72-242 38-230 2-176-30-188-56-176-86-112-114-122Z"

const crevasses = "M-92-114L-84-40-100-76ZM-2-178L6-90-14-140ZM-52-170L-46-110-60-140Z"
  + "M44-226L46-150 32-190ZM176-250L186-40 164-150Z"

const deep_crevasses =
  "M-120 44L-104 150-132 110ZM-30 52L-12 150-44 150ZM66 42L84 130 54 96ZM150 48L170 150H138Z"

fn floe_pose(motion: Motion) -> Pose {
  if motion.stage.floe.ice == :glacier { return Pose { x: floe_x + motion.drift(), y: waterline } }
  hit = motion.since_crest_passed(floe_x - half_width)
  force = if motion.stage.floe.is_tipped_by(motion.stage.wave) { 0.85 } else { 0.1 }
  Pose {
    x: floe_x + motion.drift(),
    y: waterline,
    angle: 0.005 * motion.time.sin() + force * (hit * 3.2).sin() * (-1.6 * hit).exp(),
  }
}

fn left_edge(index: Int) -> F64 { F64(index) * ledge_width - half_width }

fn top_of(ledge: Ledge) -> F64 { -rise(F64(ledge.height)) }

pub fn draw_floe(pen: Pen, motion: Motion) {
  posed(pen, floe_pose(motion), () => {
    draw_keel(pen, motion.stage.floe)
    if motion.stage.floe.ice == :glacier { draw_glacier(pen) }
    for index, ledge in reverse motion.stage.floe.ledges {
      if motion.stage.outcome is none { draw_guide(pen, index, ledge) }
      posed(pen, Pose { x: left_edge(index), y: top_of(ledge) }, () => draw_ledge(pen, ledge))
    }
  })
}

fn draw_keel(pen: Pen, floe: Floe) {
  keel = match floe.ice {
    :thin => "M-168 0H168L156 30 70 38-20 35-110 38-158 28Z"
    :thick => "M-168 0H168L160 52 112 92 50 84 0 108-70 86-120 90-160 48Z"
    :glacier => "M-168 0H210V152H-214L-196 96-178 62Z"
  }

  fill_shape(pen, keel, "#d5f3fb")
}

fn draw_glacier(pen: Pen) {
  use_fade(pen, -270.0, 0.0, ["#5fa9e6", "#2f6fc0"])
  pen.fill(Path2D(wall))
  fill_shape(pen, wall_snow, "#f2faff")
  fill_shape(pen, crevasses, "#1f4f9c")
  fill_shape(pen, deep_crevasses, "#7fbfea")
}

// A dotted line from a ledge back to the wave, to compare their heights by.
fn draw_guide(pen: Pen, index: Int, ledge: Ledge) {
  pen.stroke_style = "#ffffff90"
  pen.line_width = 1.5
  pen.set_line_dash([3, 7])
  pen.stroke(Path2D("M{left_edge(index)} {top_of(ledge)}H-350"))
  pen.set_line_dash(List<Int>())
}

// The origin is the ledge's top left corner.
fn draw_ledge(pen: Pen, ledge: Ledge) {
  foot = 4.0 - top_of(ledge)
  use_fade(pen, 0.0, foot, ["#e9f8ff", "#a5d8f0"])
  pen.fill(Path2D("M0 2H104L109 {foot * 0.45} 116 {foot}H-12L-3 {foot * 0.5}Z"))
  fill_shape(pen, "M104 2L109 {foot * 0.45} 116 {foot}H70L90 {foot * 0.55} 84 2Z", "#6fb0dc48")
  fill_shape(
    pen,
    "M2 0H102Q110 4 104 11Q94 9 88 13L85 23 81 12Q60 8 44 12T18 11L14 20 11 11Q-8 12 2 0Z",
    "#fff",
  )
  write(pen, "{ledge.height}", 50.0, 33.0, 26, "#1b4f7c")
}

// This is drawn after the water, which would dim it.
pub fn label_ice(pen: Pen, motion: Motion) {
  if motion.stage.outcome is not none { return }
  ice = motion.stage.floe.ice
  rule = if ice.tips_at is some(alike) { "{alike} alike tip it" } else { "never tips" }
  posed(
    pen,
    floe_pose(motion),
    () => write(pen, "{ice.name} ice: {rule}", 0.0, 20.0, 21, "#0c3558"),
  )
}

pub fn draw_shoals(pen: Pen, motion: Motion) {
  posed(pen, floe_pose(motion), () => {
    for index, ledge in motion.stage.floe.ledges { draw_shoal(pen, motion, index, ledge) }
  })
}

// Fish lie in rows of three. Those that the wave would catch are gold.
fn draw_shoal(pen: Pen, motion: Motion, index: Int, ledge: Ledge) {
  stage = motion.stage
  is_washed = stage.floe.is_washed(ledge, stage.wave) and stage.outcome is not some(:collapsed(_))
  for fish in 0..ledge.fish {
    luck = scatter(index * 8 + fish)
    wriggle = if is_washed {
      0.16 * (motion.time * 11.0 + luck * 9.0).sin()
    } else {
      0.06 * (motion.time * 2.0 + luck * 9.0).sin()
    }

    lying = Pose {
      x: left_edge(index) + 19.0 + 32.0 * F64(fish % 3),
      y: top_of(ledge) - 7.0 - 15.0 * F64(fish / 3),
      angle: wriggle,
    }

    flight = if is_washed { motion.since_crest_passed(floe_x + lying.x - 30.0) } else { 0.0 }
    posed(pen, flung(lying, flight, luck), () => draw_fish(pen, is_washed))
  }
}

// A fish is thrown up, tumbles into the sea and is gone.
fn flung(from: Pose, seconds: F64, luck: F64) -> Pose {
  y = from.y - (130.0 + 110.0 * luck) * seconds + 330.0 * seconds * seconds
  Pose {
    x: from.x + (110.0 * luck - 30.0) * seconds,
    y,
    angle: from.angle + (luck * 8.0 + 3.0) * seconds,
    opacity: ((120.0 - y) / 50.0).clamp(0.0, 1.0),
  }
}

fn draw_fish(pen: Pen, is_gold: Bool) {
  pen.stroke_style = "#14335a"
  pen.line_width = 2
  pen.stroke(Path2D(fish_body))
  fill_shape(pen, fish_body, if is_gold { "#ffb92e" } else { "#9db9d6" })
  fill_shape(pen, fish_belly, "#ffffff90")
  fill_oval(pen, 9.0, -1.5, 1.4, 1.4, "#14335a")
}
