// The wave, which is drawn to the same scale as the ledges.
import browser
import ./pen { Pen, Pose, fill_oval, posed, use_fade, write }
import ./stage { Motion, rise, scatter, waterline }

// These shapes are 100 high, with the crest above the origin, and are stretched to the wave's size.
const body = "M-170 2C-90-2-70-100 0-100C34-100 58-84 56-64C46-76 24-74 22-52C20-22 56-2 110 2Z"
const streaks = "M-104-8C-66-26-52-84-4-88M-64-6C-40-24-34-68 2-76M-22-5C-16-20-14-46 4-62"

const foam = "M-48-81C-34-95-18-101 0-101C36-101 62-85 58-60C54-66 52-64 48-72C42-70 40-80 32-78"
  + "C28-88 18-84 12-90C2-86-2-94-12-91C-24-93-34-88-48-81Z"

const colors = ["#8ff0e4f0", "#35b9d2f0", "#36a6c8"]
const too_tall_colors = ["#ff5a5af0", "#e2687cf0", "#36a6c8"]

pub fn draw_wave(pen: Pen, motion: Motion) {
  tall = rise(motion.wave_height)
  if tall < 1.0 { return }
  posed(pen, Pose { x: motion.crest_x(), y: waterline }, () => {
    draw_spray(pen, motion.time, tall)
    pen.scale(0.45 + tall / 260.0 + 0.015 * (motion.time * 2.2).sin(), tall / 100.0)
    use_fade(pen, -100.0, 2.0, if motion.stage.is_too_tall() { too_tall_colors } else { colors })
    pen.fill(Path2D(body))
    pen.stroke_style = "#ffffff48"
    pen.line_width = 2
    pen.stroke(Path2D(streaks))
    pen.fill_style = "#fff"
    pen.fill(Path2D(foam))
  })
}

fn draw_spray(pen: Pen, time: F64, tall: F64) {
  for drop in 0..14 {
    cycle = time * 0.9 + scatter(drop)
    age = cycle - cycle.floor()
    size = (1.0 - age) * (1.2 + tall / 80.0)
    x = tall * 0.15 + age * (20.0 + tall * 0.4 * scatter(drop + 20))
    fill_oval(pen, x, tall * (0.45 * age * age - 0.95), size, size, "#ffffffd0")
  }
}

pub fn label_wave(pen: Pen, motion: Motion) {
  if motion.stage.outcome is not none { return }
  y = waterline - rise(motion.wave_height) - 23.0
  is_too_tall = motion.stage.is_too_tall()
  fill_oval(pen, motion.crest_x(), y, 24.0, 18.0, if is_too_tall { "#c22f45" } else { "#0b2545d8" })
  write(pen, "{motion.stage.wave.height()}", motion.crest_x(), y + 1.0, 24, "#fff")
  if is_too_tall {
    write(pen, "too tall", motion.crest_x() - 25.0, waterline - 58.0, 24, "#fff")
  }
}

// The catch floats up where the wave was.
pub fn label_catch(pen: Pen, motion: Motion) {
  outcome = motion.stage.outcome else return
  if motion.stage.is_finale { return }
  fish = if outcome is :sent(wave) { motion.stage.floe.fish_washed_by(wave) } else { 0 }
  text = if fish > 0 {
    "+{fish} fish"
  } else if outcome is :sent(_) {
    if motion.stage.is_too_tall() { "It broke!" } else { "Too low" }
  } else {
    "Collapsed!"
  }

  shown = ((motion.since_outcome - 0.6) * 4.0).clamp(0.0, 1.0)
  posed(pen, Pose { x: 300.0, y: 140.0 - 24.0 * shown, opacity: shown }, () => {
    write(pen, text, 0.0, 3.0, 46, "#0b2545b0")
    write(pen, text, 0.0, 0.0, 46, if fish > 0 { "#ffd66b" } else { "#fff" })
  })
}
