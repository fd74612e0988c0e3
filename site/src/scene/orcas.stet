// The pod and its calf. Whoever isn't hunting watches, with their head out of the water.
import browser
import ../rules/dice { dice_count }
import ./pen { Pen, Pose, fill_oval, fill_shape, posed, write }
import ./stage { Motion, blend, waterline }

// An orca is 200 long, and faces right.
const body = "M100 2C98-14 78-27 45-30C10-33-35-24-62-11C-74-6-84-4-92-3V4C-78 6-62 12-45 18"
  + "C-10 31 45 31 78 19C92 14 100 9 100 2Z"

const belly = "M99 6C85 9 70 5 58 12C40 21 10 20-8 16C-16 6-30-2-46 2C-40 6-34 12-36 20"
  + "C-2 30 45 30 78 18C90 14 97 10 99 6Z"

const tall_fin = "M26-29C16-40 8-58-6-68C-4-50-6-36-16-25Z"
const short_fin = "M24-29C16-40 4-50-12-50C-7-42-8-34-16-25Z"
const saddle = "M-8-26C-12-16-28-13-42-18C-30-23-20-25-8-26Z"
const flipper = "M48 14C46 32 34 46 20 46C18 36 24 22 32 14Z"
const flukes = "M2-4C-8-8-14-20-28-22C-24-12-21-5-18 0C-21 5-24 12-28 20C-14 18-8 8 2 5Z"

const black = "#0b1220"
const upright = -1.2

// The depth of the last orca in a wave of six, and the room that an orca needs below its middle.
const deepest = 131.0
const clearance = 38.0

pub fn draw_orcas(pen: Pen, motion: Motion) {
  match motion.stage.hunter {
    :player => {
      for place in 0..dice_count {
        draw_adult(pen, swimming(motion, place), motion.time + F64(place))
      }

      draw_calf(pen, watching(motion.time, 56.0, 0.5), motion.time * 0.5)
      draw_thought(pen, motion)
    }
    :calf => {
      for place in 0..3 {
        time = motion.time + 2.0 * F64(place)
        draw_adult(
          pen,
          watching(time, 42.0 + 50.0 * F64(place), 0.6 - 0.06 * F64(place)),
          time * 0.4,
        )
      }

      pose = if motion.stage.is_finale { leaping(motion) } else { swimming(motion, 0) }
      draw_calf(pen, Pose { ..pose, scale: 0.5 }, motion.time * 1.6)
    }
  }
}

// An orca moves up from the back of the pod when there's a die for it in the wave.
fn swimming(motion: Motion, place: Int) -> Pose {
  row = F64(place)
  joined = (motion.wave_size - row).clamp(0.0, 1.0)
  is_alone = motion.stage.hunter == :calf
  idle_x = if is_alone { 250.0 } else { 178.0 - 22.0 * row }
  idle_y = y_at(motion, 62.0 + 28.0 * F64(place % 3))

  // After the wave has gone, its orcas dive under the floe, where the fish come down.
  charge = 1.0 - (-1.8 * motion.since_crest_passed(300.0)).exp()
  x = blend(290.0 + 17.0 * row, 690.0 - 62.0 * row, charge)
  y = y_at(motion, blend(36.0 + 19.0 * row, 84.0 + 36.0 * F64(place % 2), charge))
  sway = motion.time * 2.0 + row * (1.0 - 0.8 * joined)
  Pose {
    x: blend(idle_x, x, joined) - 300.0 * motion.distance(),
    y: blend(idle_y, y, joined) + 2.5 * sway.sin(),
    angle: 0.04 * sway.cos(),
    scale: blend(0.32, 0.62, joined),
    opacity: if is_alone { 1.0 } else { blend(0.45, 1.0, joined) },
  }
}

// The calf celebrates by leaping round and round, out of the water and back in.
fn leaping(motion: Motion) -> Pose {
  turn = motion.time * 1.9
  Pose { x: 305.0 + 78.0 * turn.sin(), y: y_at(motion, -10.0 - 100.0 * turn.cos()), angle: turn }
}

// Depths are squeezed into the water that shows, so that the whole pod stays in view.
fn y_at(motion: Motion, depth: F64) -> F64 {
  room = motion.bottom - waterline - clearance
  waterline + if depth > 0.0 { depth * room / deepest } else { depth }
}

fn watching(time: F64, x: F64, scale: F64) -> Pose {
  Pose { x, y: waterline + 3.0 * (time * 1.4).sin(), angle: upright + 0.05 * time.sin(), scale }
}

fn draw_thought(pen: Pen, motion: Motion) {
  reaction = motion.stage.reaction else return
  posed(pen, Pose { x: 104.0, y: 174.0 + 3.0 * (motion.time * 1.4).sin() }, () => {
    fill_oval(pen, -23.0, 38.0, 3.0, 3.0, "#fff")
    fill_oval(pen, -16.0, 27.0, 5.0, 5.0, "#fff")
    fill_oval(pen, 0.0, 0.0, 23.0, 20.0, "#fff")
    write(pen, reaction.sign, 0.0, 1.0, 26, if reaction == :agrees { "#e2566b" } else { black })
  })
}

fn draw_adult(pen: Pen, pose: Pose, stroke: F64) {
  posed(pen, pose, () => {
    draw_body(pen, stroke, tall_fin, "#f4fbff")
    fill_oval(pen, 78.0, -2.0, 1.8, 1.8, "#8fa3bd")
  })
}

// A young orca is plump, and its patches are the color of a peach.
fn draw_calf(pen: Pen, pose: Pose, stroke: F64) {
  posed(pen, pose, () => {
    pen.scale(0.9, 1.2)
    draw_body(pen, stroke, short_fin, "#ffd9ae")
    fill_oval(pen, 79.0, -4.0, 6.5, 5.0, "#fff")
    fill_oval(pen, 80.5, -3.2, 4.0, 3.1, black)
  })
}

fn draw_body(pen: Pen, stroke: F64, fin: Str, patch_color: Str) {
  posed(
    pen,
    Pose { x: -88.0, y: 0.0, angle: 0.3 * (stroke * 5.0).sin() },
    () => fill_shape(pen, flukes, black),
  )

  // A faint rim of light tells one orca from the next where they overlap.
  pen.stroke_style = "#8fd8f070"
  pen.line_width = 4
  pen.stroke(Path2D(fin + body))
  fill_shape(pen, fin, black)
  fill_shape(pen, body, black)
  fill_shape(pen, saddle, "#56657d")
  fill_shape(pen, belly, patch_color)
  fill_shape(pen, flipper, black)
  fill_oval(pen, 55.0, -11.0, 13.0, 5.5, patch_color)
}
