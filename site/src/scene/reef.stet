// The reef between the pod and the floe, the mark of its limit, and the surf of a wave that breaks.
import browser
import ../rules/floe { reef_limit }
import ./pen { Pen, Pose, fill_oval, fill_shape, posed, write }
import ./stage { Motion, reef_x, rise, scatter, waterline }

// The reef is drawn around its peak, at the waterline.
const rock =
  "M-460 152L-400 128-330 112-250 124-170 108-100 112-62 84-40 40-24 2-12-12 8-14 24-2 34 52"
    + " 70 100 150 118 240 106 320 116 400 104V152Z"

const branches =
  "M0 0V-20M0-8L-13-19V-31M-13-19L-22-23M0-20L-4-38M0-20L8-32M0-5L15-15 18-29M15-15L25-17"

const coral_colors = ["#ff6f7d", "#ffa24d", "#e77be0"]

// Where each coral stands.
const corals = [
  (-372.0, 126.0), (-318.0, 118.0), (-240.0, 126.0), (-176.0, 113.0), (-112.0, 115.0),
  (-60.0, 92.0), (-26.0, 46.0), (24.0, 62.0), (-6.0, 104.0), (72.0, 106.0), (128.0, 118.0),
  (190.0, 118.0), (250.0, 112.0), (312.0, 120.0), (368.0, 112.0),
]

fn reef_pose(motion: Motion) -> Pose { Pose { x: reef_x + motion.drift(), y: waterline } }

pub fn draw_reef(pen: Pen, motion: Motion) {
  if not motion.stage.floe.has_reef { return }
  posed(pen, reef_pose(motion), () => {
    fill_shape(pen, rock, "#8a5a6b")
    for i, (x, y) in corals {
      sway = 0.07 * (motion.time + F64(i)).sin()
      draw_coral(
        pen,
        Pose { x, y, angle: sway, scale: 0.8 + 0.5 * scatter(i) },
        coral_colors[i % 3],
      )
    }

    draw_coral(pen, Pose { x: -11.0, y: -6.0, angle: -0.3, scale: 0.8 }, coral_colors[1])
    draw_coral(pen, Pose { x: 6.0, y: -10.0, angle: 0.1 }, coral_colors[0])
  })
}

fn draw_coral(pen: Pen, pose: Pose, color: Str) {
  posed(pen, pose, () => {
    pen.stroke_style = color
    pen.line_width = 6
    pen.line_cap = :round
    pen.stroke(Path2D(branches))
  })
}

// A line at the limit, on the same scale as the wave, with a sign over it.
pub fn label_reef(pen: Pen, motion: Motion) {
  if not motion.stage.floe.has_reef or motion.stage.outcome is not none { return }
  posed(pen, Pose { ..reef_pose(motion), y: waterline - rise(F64(reef_limit)) }, () => {
    fill_shape(pen, "M-240-1.5H132V1.5H-240ZM-42 0V-30H132V0Z", "#c22f45")
    write(pen, "over {reef_limit} breaks", 45.0, -14.0, 21, "#fff")
  })
}

// A wave that breaks bursts into spray, and leaves foam on the reef.
pub fn draw_surf(pen: Pen, motion: Motion) {
  seconds = motion.since_break()
  if seconds == 0.0 { return }
  for drop in 0..40 {
    x = reef_x - 20.0 + (260.0 * scatter(drop) - 190.0) * seconds
    y = waterline
      - 90.0 * scatter(drop + 50)
      - 300.0 * scatter(drop + 90) * seconds
      + 330.0 * seconds * seconds
    size = 3.0 + 7.0 * scatter(drop + 130)
    if y < waterline { fill_oval(pen, x, y, size, size, "#ffffffe0") }
  }

  for puff in 0..12 {
    size = min(3.0 * seconds, 1.0)
      * (7.0 + 0.7 * F64(puff) + 1.5 * (motion.time * 3.0 + 2.0 * F64(puff)).sin())
    fill_oval(pen, reef_x - 140.0 + 11.0 * F64(puff), waterline - 3.0, 1.3 * size, size, "#fff")
  }
}
