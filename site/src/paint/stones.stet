// Lettered stones, in the water or in the case.
import browser
import math { tau }
import ../rules/mineral { Mineral, mineral_of }
import ../rules/tube { Letter }
import ../scene/point { Point }
import ./brush { Pen, fade, noise, oval, placed }

pub const typeface = `"Iowan Old Style", "Palatino Linotype", Georgia, "DejaVu Serif", serif`

// A stone is drawn with this radius and then scaled, since some browsers won't set tiny type.
const radius = 30.0
const corner_count = 8

const hollow = "rgb(9 40 48 / 0.75)"

data Colors { lit: Str, shaded: Str, ink: Str }

table colors_of(mineral: Mineral) -> Colors {
  :quartz => Colors { lit: "#fbf1d8", shaded: "#cdb384", ink: "#3d2c18" }
  :slate  => Colors { lit: "#8399c4", shaded: "#3d4a73", ink: "#ffffff" }
  :garnet => Colors { lit: "#dc5f63", shaded: "#842238", ink: "#fff4ea" }
}

// A stone whose letter is the gem is cut to a diamond, with a bright rim and a sparkle.
pub fn paint_stone(
  pen: Pen,
  letter: u8,
  shape: Int,
  at: Point,
  size: F64,
  tilt: F64,
  gem: Letter?,
) {
  is_gem = gem is some(it) and it == letter
  mineral = mineral_of(letter)
  colors = colors_of(mineral)
  placed(pen, at, size / radius, tilt, () => {
    if is_gem { trace_points(pen, Point {}, 35.0, 19.0) } else { trace_pebble(pen, shape) }
    pen.fill_style = fade(pen, -radius, radius, [colors.lit, colors.shaded])
    pen.fill()
    if is_gem { polish_gem(pen) } else { polish_pebble(pen) }
    write_letter(pen, letter, colors.ink)

    // The dots give the weight to people who can't tell the colors apart.
    for dot in 0..mineral.weight {
      oval(pen, Point(F64(2 * dot + 1 - mineral.weight) * 3.6, 18.5), 2.1, 2.1, colors.ink)
    }
  })
}

fn polish_pebble(pen: Pen) {
  pen.stroke_style = "rgb(16 26 30 / 0.55)"
  pen.line_width = 1.6
  pen.stroke()
  oval(pen, Point(10.0, -20.0), 9.0, 3.0, "rgb(255 255 255 / 0.3)", tilt: 0.4)
}

fn polish_gem(pen: Pen) {
  for (width, color) in [(6.0, "#2a1450"), (2.6, "#ffffff")] {
    pen.stroke_style = color
    pen.line_width = width
    pen.line_join = :round
    pen.stroke()
  }

  trace_points(pen, Point(21.0, -23.0), 12.0, 2.2)
  pen.fill_style = "#ffffff"
  pen.fill()
}

// An outline is a square frame with no dots, so it's neither a stone nor a hint's round place.
pub fn paint_outline(pen: Pen, letter: u8, at: Point, size: F64) {
  placed(pen, at, size / radius, 0.0, () => {
    pen.fill_style = hollow
    pen.fill_rect(-26, -26, 52, 52)
    pen.stroke_style = "#ffffff"
    pen.line_width = 3.5
    pen.line_join = :round
    pen.stroke_rect(-26, -26, 52, 52)
    write_letter(pen, letter, "#ffffff")
  })
}

pub fn paint_empty_place(pen: Pen, at: Point, size: F64, hinted: u8?) {
  placed(pen, at, size * 0.9 / radius, 0.0, () => {
    oval(pen, Point {}, radius, radius, hollow)
    pen.set_line_dash([5, 6])
    pen.stroke_style = "#e9f3cf"
    pen.line_width = 1.8
    pen.stroke()
    if hinted is some(letter) { write_letter(pen, letter, "#ffe9ad") }
  })
}

fn write_letter(pen: Pen, letter: u8, color: Str) {
  pen.font = "bold 33px {typeface}"
  pen.text_align = :center
  pen.fill_style = color
  pen.fill_text("{Char(letter)}", 0, 10)
}

fn corner(shape: Int, number: Int) -> Point {
  wrapped = number % corner_count
  angle = tau * (F64(wrapped) + noise(shape, wrapped) * 0.5) / F64(corner_count)
  Point(angle.cos(), angle.sin()) * (radius * (0.98 + 0.17 * noise(shape, wrapped + corner_count)))
}

// Joins the middles of a rough polygon's sides with curves, as water would have worn it.
fn trace_pebble(pen: Pen, shape: Int) {
  start = (corner(shape, 0) + corner(shape, 1)) / 2.0
  pen.begin_path()
  pen.move_to(start.x, start.y)
  for number in 1..=corner_count {
    point = corner(shape, number)
    middle = (point + corner(shape, number + 1)) / 2.0
    pen.quadratic_curve_to(point.x, point.y, middle.x, middle.y)
  }
}

// A shape with four points. It's a diamond if `waist` is about half of `reach`, or a star if less.
fn trace_points(pen: Pen, center: Point, reach: F64, waist: F64) {
  pen.begin_path()
  for quarter in 0..4 {
    for point in [Point(reach, 0.0), Point(waist, waist)] {
      at = center + point.turned(tau * F64(quarter) / 4.0)
      pen.line_to(at.x, at.y)
    }
  }

  pen.close_path()
}
