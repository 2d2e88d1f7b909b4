// Small strokes that all the painters share.
import browser
import math { tau }
import ../scene/point { Point }

pub type Pen = CanvasRenderingContext2D

// A number from 0 to 1 that looks random, but is the same in every frame. So the scenery needs no
// state: `index` says which weed or pebble, and `quality` which of its measurements.
pub fn noise(index: Int, quality: Int) -> F64 {
  ((F64(index) * 12.9898 + F64(quality) * 78.233).sin() * 43758.5453).floor_mod(1.0)
}

pub fn oval(pen: Pen, center: Point, across: F64, down: F64, color: Str, tilt: F64 = 0.0) {
  pen.fill_style = color
  pen.begin_path()
  pen.ellipse(center.x, center.y, across, down, tilt, 0, tau)
  pen.fill()
}

pub fn curve(pen: Pen, from: Point, via: Point, to: Point, width: F64, color: Str) {
  pen.stroke_style = color
  pen.line_width = width
  pen.line_cap = :round
  pen.begin_path()
  pen.move_to(from.x, from.y)
  pen.quadratic_curve_to(via.x, via.y, to.x, to.y)
  pen.stroke()
}

// A gradient whose colors are evenly spaced from `top` to `bottom`.
pub fn fade(pen: Pen, top: F64, bottom: F64, colors: [Str]) -> CanvasGradient {
  gradient = pen.create_linear_gradient(0, top, 0, bottom)
  for i, color in colors {
    gradient.add_color_stop(F64(i) / F64(colors.size - 1), color)
  }

  gradient
}

// Traces the area between a wavy line across the canvas and the level `base`.
pub fn trace_ridge(pen: Pen, width: F64, base: F64, height_at: fn(F64) -> F64) {
  pen.begin_path()
  pen.move_to(-10, base)
  for x in -10..width.to_int_clamped(0, 10_000) + 20 by 10 { pen.line_to(x, height_at(F64(x))) }
  pen.line_to(width + 20.0, base)
}

// Runs `draw` with the origin at `at`, and one unit `size` pixels long.
pub fn placed(pen: Pen, at: Point, size: F64, tilt: F64, draw: fn()) {
  pen.save()
  pen.translate(at.x, at.y)
  pen.rotate(tilt)
  pen.scale(size, size)
  draw()
  pen.restore()
}

pub fn faded(pen: Pen, opacity: F64, draw: fn()) {
  before = pen.global_alpha
  pen.global_alpha = before * opacity.clamp(0.0, 1.0)
  draw()
  pen.global_alpha = before
}
