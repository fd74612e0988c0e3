// The canvas, which paints the stage afresh in every frame.
import browser
import ../rules/floe { reef_limit }
import ./backdrop
import ./ice
import ./orcas
import ./pen { Pen }
import ./reef
import ./stage { Motion, Stage, height, settled, width }
import ./swell

// The canvas has this many pixels to each unit of the drawing, which keeps it sharp.
const sharpness = 2.0

pub view Scene(stage: Stage) {
  live shown = stage

  fn animate(canvas: HTMLCanvasElement) {
    pen = canvas.get_context("2d") else return
    var motion = settled(@shown)
    var last_frame = await Window.next_frame()
    loop {
      motion.bottom = width * F64(canvas.client_height) / F64(canvas.client_width)
      paint(pen, motion)
      now = await Window.next_frame()
      if Window.matches_media("(prefers-reduced-motion: reduce)") {
        motion = settled(@shown)
      } else {
        motion.advance(@shown, (now - last_frame) / 1000.0)
      }

      last_frame = now
    }
  }

  <canvas
    width="{width * sharpness}"
    height="{height * sharpness}"
    role="img"
    aria-label={describe(stage)}
    on.mount={await animate(element)}
  ></canvas>
}

fn paint(pen: Pen, motion: Motion) {
  pen.set_transform(sharpness, 0, 0, sharpness, 0, 0)
  backdrop.draw_sky(pen, motion)
  backdrop.draw_depths(pen, motion)
  reef.draw_reef(pen, motion)
  ice.draw_floe(pen, motion)
  swell.draw_wave(pen, motion)
  orcas.draw_orcas(pen, motion)
  ice.draw_shoals(pen, motion)
  backdrop.draw_surface(pen, motion)
  reef.draw_surf(pen, motion)
  ice.label_ice(pen, motion)
  reef.label_reef(pen, motion)
  swell.label_wave(pen, motion)
  swell.label_catch(pen, motion)
}

fn describe(stage: Stage) -> Text {
  floe = stage.floe
  ledges = floe.ledges.map(ledge => "{ledge.fish} fish at height {ledge.height}").join(", ")
  alike = floe.ice.tips_at else return "A glacier with {ledges}. Glacier ice never tips."
  text = "A floe with {ledges}. Its ice is {floe.ice.name}, so {alike} alike tip it."
  if floe.has_reef { "{text} A wave taller than {reef_limit} breaks on its reef." } else { text }
}
