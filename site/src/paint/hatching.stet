// The adult caddisfly, which swims up from its empty case and takes to the air.
import browser
import ../scene/point { Point }
import ../scene/stage { Stage }
import ./brush { Pen, curve, fade, faded, noise, oval, placed }

const swim_seconds = 3.2

// `seconds` is the time since it left the case's mouth, at `from`.
pub fn paint_hatching(pen: Pen, stage: Stage, from: Point, seconds: F64) {
  faded(pen, seconds / 2.0, () => {
    pen.fill_style = fade(pen, 0.0, stage.bed(), ["rgb(255 178 90 / 0.5)", "rgb(255 220 130 / 0)"])
    pen.fill_rect(0, 0, stage.width, stage.bed())
  })

  for bubble in 0..40 {
    age = seconds - F64(bubble) * swim_seconds / 50.0
    if age < 0.0 { break }
    at = flight(stage, from, seconds - age)
      + Point(noise(bubble, 60) - 0.8, noise(bubble, 61) - 0.5) * (age * 90.0)
    size = 2.0 + noise(bubble, 62) * 5.0
    faded(pen, 0.7 - age / 3.0, () => oval(pen, at, size, size, "#fff3c9"))
  }

  beat = if seconds < swim_seconds {
    (seconds * 7.0).sin() * 0.2 * seconds / swim_seconds
  } else {
    (seconds * 40.0).sin() * 0.55
  }

  tilt = -0.2 - 0.6 * min(1.0, seconds) * (swim_seconds - seconds).clamp(0.0, 1.0)
  size = 70.0 * stage.zoom() * min(1.0, 0.4 + seconds)
  placed(pen, flight(stage, from, seconds), size, tilt, () => paint_fly(pen, beat))
}

fn flight(stage: Stage, from: Point, seconds: F64) -> Point {
  swum = min(1.0, seconds / swim_seconds)
  flown = (seconds - swim_seconds).clamp(0.0, 5.0)
  surfacing = Point(stage.width / 2.0, stage.surface())
  from
    + (surfacing - from) * (swum * swum * (3.0 - 2.0 * swum))
    + Point(stage.width * 0.12, -90.0) * (flown * flown)
}

fn paint_fly(pen: Pen, beat: F64) {
  paint_wing(pen, 0.55 + beat * 1.2, "rgb(214 170 110 / 0.7)")
  for leg in 0..3 {
    hip = Point(0.05 + 0.14 * F64(leg), 0.1)
    reach = F64(leg - 1) * 0.35
    curve(pen, hip, hip + Point(reach, 0.1), hip + Point(reach - 0.1, 0.55), 0.035, "#e2ac5a")
  }

  oval(pen, Point(-0.45, 0.06), 0.65, 0.15, "#a9b56a")
  oval(pen, Point(0.2, 0.0), 0.3, 0.2, "#94591f")
  for feeler in [0.0, 0.3] {
    curve(
      pen,
      Point(0.62, -0.14),
      Point(1.2, -0.8 + feeler),
      Point(2.1, -0.6 + feeler * 1.6),
      0.022,
      "#fbe3a6",
    )
  }

  oval(pen, Point(0.56, -0.04), 0.17, 0.16, "#e0a64f")
  oval(pen, Point(0.61, -0.06), 0.075, 0.08, "#21140a")
  oval(pen, Point(0.635, -0.09), 0.025, 0.025, "#ffffff")
  paint_wing(pen, 0.15 + beat, "rgb(246 216 160 / 0.92)")
}

fn paint_wing(pen: Pen, raised: F64, color: Str) {
  placed(pen, Point(0.3, -0.13), 1.0, raised, () => {
    pen.fill_style = color
    pen.begin_path()
    pen.move_to(0, 0)
    pen.bezier_curve_to(-0.6, -0.3, -1.9, -0.65, -1.9, -0.12)
    pen.bezier_curve_to(-1.8, 0.35, -0.6, 0.22, 0, 0)
    pen.fill()
    for vein in 0..5 {
      tip = Point(-1.68, -0.34 + 0.11 * F64(vein))
      curve(pen, Point {}, Point(-0.9, tip.y * 0.7), tip, 0.014, "rgb(120 74 30 / 0.6)")
    }
  })
}
