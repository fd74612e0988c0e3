// The sky and the sea. The pod hunts at sunset, and the calf under the aurora.
import browser
import ./pen { Pen, Pose, fill_oval, fill_shape, posed, use_fade }
import ./stage { Motion, height, scatter, waterline, width }

const far_peaks =
  "M0 0V-34L38-58 62-44 104-82 150-40 178-52 236-14 300-26 340-8 420-30 470-16 560-44"
    + " 640-20 720-62 770-38 800-48V0Z"

const far_snow = "M104-82L84-64 98-67 106-56 114-66 128-60ZM38-58L22-48 36-50 42-44 52-50Z"
const near_shelf = "M0 8V-15H70L78-9H150L160 8ZM330 8L336-10H392L404 8Z"

pub fn draw_sky(pen: Pen, motion: Motion) {
  use_fade(pen, 0.0, waterline, ["#27508f", "#6f8fc6", "#efb3b4", "#ffdfae"])
  pen.fill_rect(0, 0, width, height)
  draw_sun(pen, 205.0 + 140.0 * motion.night)
  posed(pen, Pose { x: 0.0, y: 0.0, opacity: motion.night }, () => draw_night(pen, motion.time))
  posed(pen, Pose { x: 0.0, y: waterline, opacity: 1.0 - 0.6 * motion.night }, () => {
    fill_shape(pen, far_peaks, "#9b96c4")
    fill_shape(pen, far_snow, "#fbe6e2")
    fill_shape(pen, near_shelf, "#dcd6ee")
  })
}

fn draw_sun(pen: Pen, y: F64) {
  for radius in [96.0, 68.0, 46.0] { fill_oval(pen, 196.0, y, radius, radius, "#fff2cf22") }
  fill_oval(pen, 196.0, y, 28.0, 28.0, "#fff6dc")
}

fn draw_night(pen: Pen, time: F64) {
  use_fade(pen, 0.0, waterline, ["#060d2b", "#122457", "#2b5580"])
  pen.fill_rect(0, 0, width, height)
  for star in 0..60 {
    size = 0.9 + 0.5 * (time * 1.5 + F64(star)).sin()
    fill_oval(pen, scatter(star) * width, scatter(star + 99) * 220.0, size, size, "#e6f0ff")
  }

  draw_aurora(pen, time, 120.0, ["#7a5cff00", "#4fe3c122", "#63ffb880", "#63ffb800"])
  draw_aurora(pen, time * 0.7 + 9.0, 70.0, ["#ff6ad500", "#b06aff1c", "#6ad9ff48", "#6ad9ff00"])
}

// A curtain of light, made of narrow strips that each hang from a slow wave.
fn draw_aurora(pen: Pen, time: F64, hem: F64, colors: [Str]) {
  use_fade(pen, -80.0, 30.0, colors)
  for strip in 0..200 {
    x = F64(strip) * 4.0
    y = hem + 28.0 * (x / 120.0 + time * 0.3).sin() + 9.0 * (x / 41.0 - time * 0.5).sin()
    pen.translate(0, y)
    pen.fill_rect(x, -80, 4, 110)
    pen.translate(0, -y)
  }
}

pub fn draw_depths(pen: Pen, motion: Motion) {
  use_fade(pen, waterline, height, ["#45b5cf", "#2483b0", "#155287"])
  trace_water(pen, motion.time)
  pen.fill()
  pen.fill_style = "rgb(10 30 80 / {(0.3 * motion.night).to_fixed(3)})"
  pen.fill()
  for bubble in 0..24 {
    climb = scatter(bubble + 40) + motion.time * 0.06
    y = height - (climb - climb.floor()) * (height - waterline - 8.0)
    size = 1.0 + 1.6 * scatter(bubble + 7)
    fill_oval(pen, scatter(bubble + 200) * width, y, size, size, "#ffffff30")
  }
}

// This goes over the swimmers and the ice, and tints whatever is under water.
pub fn draw_surface(pen: Pen, motion: Motion) {
  use_fade(pen, waterline, height, ["#2aa3c866", "#14568a30", "#0b2a5240"])
  trace_water(pen, motion.time)
  pen.fill()
  pen.stroke_style = "#e6fbffb0"
  pen.line_width = 2
  pen.stroke()
}

fn trace_water(pen: Pen, time: F64) {
  pen.begin_path()
  pen.move_to(-10, height + 10.0)
  for step in -1..=81 {
    x = F64(step) * 10.0
    pen.line_to(x, waterline + 1.8 * (x / 34.0 - time * 1.6).sin() + 1.2 * (x / 71.0 + time).sin())
  }

  pen.line_to(width + 10.0, height + 10.0)
}
