// The few shapes that the whole picture is made of.
import browser
import math { tau }
import ../vector { Vector }

pub type Pen = CanvasRenderingContext2D

// Runs `draw` with the origin moved to `place`, and then puts the pen back as it was.
pub fn at(pen: Pen, place: Vector, draw: fn()) {
  pen.save()
  pen.translate(place.x, place.y)
  draw()
  pen.restore()
}

pub fn oval(pen: Pen, color: Str, x: F64, y: F64, radius_x: F64, radius_y: F64) {
  pen.fill_style = color
  pen.begin_path()
  pen.ellipse(x, y, radius_x, radius_y, 0, 0, tau)
  pen.fill()
}

pub fn disc(pen: Pen, color: Str, x: F64, y: F64, radius: F64) {
  oval(pen, color, x, y, radius, radius)
}

pub fn ring(pen: Pen, color: Str, width: F64, radius: F64) {
  pen.stroke_style = color
  pen.line_width = width
  pen.begin_path()
  pen.arc(0, 0, radius, 0, tau)
  pen.stroke()
}

// A square with round corners, whose middle is at x and y.
pub fn slab(pen: Pen, color: Str, x: F64, y: F64, size: F64, corner: F64) {
  pen.fill_style = color
  pen.begin_path()
  pen.round_rect(x - size / 2.0, y - size / 2.0, size, size, corner)
  pen.fill()
}

pub fn block(pen: Pen, color: Str, left: F64, top: F64, width: F64, height: F64) {
  pen.fill_style = color
  pen.fill_rect(left, top, width, height)
}

pub fn polygon(pen: Pen, color: Str, corners: [(F64, F64)]) {
  pen.fill_style = color
  trace_path(pen, corners)
  pen.fill()
}

pub fn line(pen: Pen, color: Str, width: F64, corners: [(F64, F64)]) {
  pen.stroke_style = color
  pen.line_width = width
  trace_path(pen, corners)
  pen.stroke()
}

fn trace_path(pen: Pen, corners: [(F64, F64)]) {
  pen.begin_path()
  for (x, y) in corners { pen.line_to(x, y) }
}

// Writes at the origin. Browsers won't set a font of under a pixel, so this shrinks a large one.
pub fn label(pen: Pen, color: Str, size: F64, text: Str) {
  pen.save()
  pen.scale(size / 32.0, size / 32.0)
  pen.font = "700 32px system-ui, sans-serif"
  pen.text_align = :center
  pen.fill_style = color
  pen.fill_text(text, 0, 11.5)
  pen.restore()
}

// A number from 0 to 1 that looks random, but is always the same for a seed and a salt. It keeps
// the scenery from changing between frames.
pub fn scatter(seed: Int, salt: Int) -> F64 {
  ((F64(seed) * 12.9898 + F64(salt) * 78.233).sin() * 43758.5453).floor_mod(1.0)
}
