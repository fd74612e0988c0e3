// Small tools that all the drawings use.
import browser
import math { tau }

pub type Pen = CanvasRenderingContext2D

pub fn fill_shape(pen: Pen, svg_path: Str, color: Str) {
  pen.fill_style = color
  pen.fill(Path2D(svg_path))
}

pub fn fill_oval(pen: Pen, x: F64, y: F64, radius_x: F64, radius_y: F64, color: Str) {
  pen.fill_style = color
  pen.begin_path()
  pen.ellipse(x, y, radius_x, radius_y, 0, 0, tau)
  pen.fill()
}

// Fills from now on fade through these colors, evenly, from `top` down to `bottom`.
pub fn use_fade(pen: Pen, top: F64, bottom: F64, colors: [Str]) {
  fade = pen.create_linear_gradient(0, top, 0, bottom)
  for i, color in colors { fade.add_color_stop(F64(i) / F64(colors.size - 1), color) }
  pen.fill_style = fade
}

pub data Pose { x: F64, y: F64, angle: F64 = 0.0, scale: F64 = 1.0, opacity: F64 = 1.0 }

// Has `draw` work around the origin, and puts what it draws in this pose.
pub fn posed(pen: Pen, pose: Pose, draw: fn()) {
  if pose.opacity < 0.01 { return }
  pen.save()
  pen.translate(pose.x, pose.y)
  pen.rotate(pose.angle)
  pen.scale(pose.scale, pose.scale)
  if pose.opacity < 1.0 { pen.global_alpha = pose.opacity }
  draw()
  pen.restore()
}

pub fn write(pen: Pen, text: Str, x: F64, y: F64, size: Int, color: Str) {
  pen.font = "700 {size}px ui-rounded, 'Avenir Next', 'Segoe UI', Arial, sans-serif"
  pen.text_align = :center
  pen.text_baseline = :middle
  pen.fill_style = color
  Lettering.fill(pen, text, x, y)
}

// A test can't read words from pixels, so they go through a port, where it can listen.
pub port Lettering {
  fill(pen: Pen, text: Str, x: F64, y: F64)
}

pub data CanvasLettering {}

pub CanvasLettering is Lettering {
  fn fill(self, pen: Pen, text: Str, x: F64, y: F64) { pen.fill_text(text, x, y) }
}
