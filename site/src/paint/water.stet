// The scenery that moves with the current.
import browser
import ../scene/current { Current }
import ../scene/point { Point }
import ../scene/stage { Stage }
import ./brush { Pen, curve, fade, noise, oval, placed, trace_ridge }

pub fn paint_water(pen: Pen, stage: Stage, current: Current) {
  for fish in 0..3 { paint_trout(pen, stage, current, fish) }
  paint_sunbeams(pen, stage, current)
  for blade in 0..(stage.width / 26.0).to_int_clamped(0, 90) {
    paint_weed(pen, stage, current, blade)
  }

  paint_specks(pen, stage, current)
  paint_surface(pen, stage, current)
}

fn paint_trout(pen: Pen, stage: Stage, current: Current, fish: Int) {
  swum = current.seconds * (14.0 + 7.0 * F64(fish)) + noise(fish, 20) * 2000.0
  at = Point(
    swum.floor_mod(stage.width + 700.0) - 200.0,
    stage.surface() + stage.depth() * (0.25 + 0.2 * F64(fish)),
  )
  flick = (current.seconds * 3.0 + F64(fish)).sin() * 0.06
  placed(pen, at, (44.0 + 16.0 * F64(fish)) * stage.zoom(), flick * 0.2, () => {
    pen.fill_style = "rgb(8 50 60 / 0.16)"
    pen.begin_path()
    pen.move_to(1, 0)
    pen.quadratic_curve_to(0.65, -0.27, 0.15, -0.25)
    pen.line_to(-0.12, -0.4)
    pen.line_to(-0.18, -0.21)
    pen.line_to(-0.85, flick - 0.06)
    pen.line_to(-1.2, flick * 2.0 - 0.24)
    pen.quadratic_curve_to(-1.05, flick, -1.2, flick * 2.0 + 0.24)
    pen.line_to(-0.85, flick + 0.06)
    pen.quadratic_curve_to(0.4, 0.42, 1, 0)
    pen.fill()
  })
}

fn paint_sunbeams(pen: Pen, stage: Stage, current: Current) {
  (top, bottom) = (stage.surface(), stage.bed())
  sunlight = "rgb(255 248 200 / {0.1 * (1.0 - current.surge)})"
  pen.fill_style = fade(pen, top, bottom, [sunlight, "rgb(255 248 200 / 0)"])
  for beam in 0..(stage.width / 130.0).to_int_clamped(3, 20) {
    sway = (current.seconds * 0.3 + F64(beam) * 1.7).sin()
    x = noise(beam, 21) * stage.width * 1.1 + sway * 24.0
    width = 24.0 + noise(beam, 22) * 60.0 + sway * 12.0
    slant = stage.depth() * 0.4
    pen.begin_path()
    pen.move_to(x, top)
    pen.line_to(x + width, top)
    pen.line_to(x + width * 2.0 - slant, bottom)
    pen.line_to(x - width * 0.5 - slant, bottom)
    pen.fill()
  }
}

// The blades grow in clumps of six, and lie flatter as the current rises.
fn paint_weed(pen: Pen, stage: Stage, current: Current, blade: Int) {
  root = Point(noise(blade / 6, 23) * stage.width + noise(blade, 24) * 44.0, stage.bed())
  height = stage.depth() * (0.14 + 0.5 * noise(blade, 25) * noise(blade / 6, 26))
  sway = (current.flow * 1.1 + F64(blade) * 0.8).sin()
  lean = 0.3 + 0.9 * current.surge
  tip = root + Point(-(lean + sway * 0.12).sin(), -(lean + sway * 0.12).cos()) * height
  bend = root + Point(-lean * 0.1 + sway * 0.08, -0.55) * height
  width = 7.0 * stage.zoom()
  pen.fill_style =
    "hsl({135.0 + noise(blade, 27) * 30.0} 42% {24.0 + noise(blade, 28) * 14.0}% / 0.75)"
  pen.begin_path()
  pen.move_to(root.x - 2.0, root.y)
  pen.quadratic_curve_to(bend.x - width, bend.y, tip.x, tip.y)
  pen.quadratic_curve_to(bend.x + width, bend.y, root.x + 2.0, root.y)
  pen.fill()
}

// In a flood, the specks stretch into streaks.
fn paint_specks(pen: Pen, stage: Stage, current: Current) {
  for speck in 0..(stage.width / 20.0).to_int_clamped(0, 120) {
    nearness = 0.4 + noise(speck, 29)
    x = (noise(speck, 30) * 9000.0 - current.flow * 70.0 * nearness).floor_mod(stage.width + 160.0)
      - 80.0
    y = stage.surface()
      + 12.0
      + noise(speck, 31) * stage.depth()
      + (current.seconds + F64(speck)).sin() * 5.0
    length = nearness * (1.3 + 55.0 * current.surge * current.surge)
    oval(pen, Point(x, y), length, nearness * 1.2, "rgb(225 255 240 / 0.25)")
  }
}

fn paint_surface(pen: Pen, stage: Stage, current: Current) {
  surface = stage.surface()
  swell = 2.5 + 9.0 * current.surge
  for layer, color in ["rgb(214 245 230 / 0.8)", "#6cc4b3"] {
    phase = current.flow * (1.4 + F64(layer) * 0.5) + F64(layer)
    level = surface - swell * 1.6 - 4.0 + F64(layer) * 4.0
    pen.fill_style = fade(pen, surface, surface + 26.0, [color, "rgb(73 171 159 / 0)"])
    trace_ridge(pen, stage.width, surface + 26.0, x => {
      level + swell * ((x / 58.0 + phase).sin() + 0.4 * (x / 23.0 + phase * 1.7).sin())
    })

    pen.fill()
  }
}
