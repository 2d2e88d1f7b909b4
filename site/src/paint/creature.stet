// The larva and its tube. One unit here is one stone, and the origin is the middle of the tail.
import browser
import math { pi }
import ../scene/point { Point }
import ./brush { Pen, curve, fade, noise, oval, placed }

const tube_radius = 0.64
const grains_per_stone = 34

// The soft body, which shows wherever the tube doesn't cover it.
pub fn paint_body(pen: Pen, span: F64, seconds: F64) {
  for segment in reverse 0..((span - 0.5) * 3.0).to_int_clamped(0, 60) {
    center = Point(span - F64(segment) / 3.0, (seconds * 2.4 + F64(segment) * 0.7).sin() * 0.025)
    for side in [-1.0, 1.0] {
      gill = center + Point(0.0, side * 0.3)
      curve(
        pen,
        gill,
        gill + Point(0.0, side * 0.14),
        gill + Point(-0.13, side * 0.18),
        0.025,
        "#e9f3cf",
      )
    }

    oval(pen, center, 0.27, 0.37, "#93ad62")
    oval(pen, center + Point(0.02, -0.04), 0.22, 0.3, "#c6d98f")
  }
}

pub fn paint_head(pen: Pen, span: F64, seconds: F64) {
  placed(pen, Point(span, 0.0), 1.0, (seconds * 1.3).sin() * 0.05 - 0.06, () => {
    paint_legs(pen, seconds + 0.9, 0.1, "#6e4420")
    for plate in 0..2 {
      center = Point(0.3 + 0.28 * F64(plate), -0.03 * F64(plate))
      oval(pen, center, 0.26, 0.36 - 0.03 * F64(plate), "#94591f")
      oval(pen, center + Point(0.02, -0.06), 0.2, 0.26, "#cf8f3c")
    }

    paint_face(pen, seconds)
    paint_legs(pen, seconds, 0.0, "#e2ac5a")
  })
}

fn paint_face(pen: Pen, seconds: F64) {
  chew = (seconds * 5.0).sin() * 0.025
  curve(pen, Point(1.15, 0.1), Point(1.36, 0.1), Point(1.31, 0.24 + chew), 0.06, "#4d2c12")
  curve(pen, Point(1.05, 0.16), Point(1.12, 0.34), Point(1.22, 0.3 - chew), 0.06, "#4d2c12")
  curve(pen, Point(1.08, -0.3), Point(1.14, -0.5), Point(1.28, -0.5 + chew), 0.03, "#e2ac5a")
  oval(pen, Point(0.96, -0.06), 0.34, 0.3, "#94591f", tilt: 0.4)
  oval(pen, Point(0.97, -0.1), 0.3, 0.24, "#e0a64f", tilt: 0.4)
  for freckle in 0..5 {
    oval(
      pen,
      Point(0.76 + noise(freckle, 40) * 0.16, -0.26 + F64(freckle) * 0.06),
      0.018,
      0.018,
      "#94591f",
    )
  }

  is_blinking = seconds.floor_mod(4.3) > 4.17
  oval(pen, Point(1.08, -0.1), 0.085, if is_blinking { 0.015 } else { 0.095 }, "#21140a")
  if not is_blinking { oval(pen, Point(1.11, -0.135), 0.03, 0.03, "#ffffff") }
}

fn paint_legs(pen: Pen, seconds: F64, offset: F64, color: Str) {
  for leg in 0..3 {
    step = (seconds * 2.6 + F64(leg) * 2.1).sin() * 0.06
    hip = Point(0.26 + 0.2 * F64(leg) + offset, 0.22)
    knee = hip + Point(0.1 + 0.14 * F64(leg) + step, 0.2)
    curve(pen, hip, hip + Point(0.02, 0.16), knee, 0.075, color)
    curve(pen, knee, knee + Point(0.13, 0.06), knee + Point(0.12 + step, 0.32), 0.045, color)
  }
}

pub fn paint_tube(pen: Pen, length: F64) {
  pen.fill_style = fade(pen, -tube_radius, tube_radius, ["#8a7350", "#5c4830", "#33271b"])
  pen.begin_path()
  pen.round_rect(-0.2, -tube_radius, length + 0.24, tube_radius * 2.0, [0.5, 0.16, 0.16, 0.5])
  pen.fill()

  for grain in 0..(length * F64(grains_per_stone)).to_int_clamped(0, 400) {
    x = F64(grain) / F64(grains_per_stone) - 0.06

    // The grains go round the tube, so they crowd toward its edges, and it narrows at the tail.
    height = (F64(grain) * 2.4).sin()
    y = height * tube_radius * min(1.0, 0.66 + x * 0.9)
    size = 0.06 + noise(grain, 41) * 0.06
    color =
      "hsl({18.0 + noise(grain, 42) * 32.0} 38% {36.0 + noise(grain, 43) * 26.0 - height * 13.0}%)"
    oval(pen, Point(x, y), size, size * 0.72, color, tilt: noise(grain, 44) * pi)
  }
}
