// A flood: a dark sky, rain, muddy water and torn leaves.
import browser
import ../scene/current { Current }
import ../scene/point { Point }
import ../scene/stage { Stage }
import ./brush { Pen, curve, fade, faded, noise, oval }

pub fn paint_storm(pen: Pen, stage: Stage, current: Current) {
  if current.surge < 0.01 { return }

  faded(pen, current.surge, () => {
    murk = [
      "rgb(24 32 48 / 0.85)",
      "rgb(84 74 48 / 0.7)",
      "rgb(84 64 34 / 0.65)",
      "rgb(44 36 24 / 0.6)",
      "rgb(9 30 38 / 0)",
    ]
    pen.fill_style = fade(pen, 0.0, stage.height, murk)
    pen.fill_rect(0, 0, stage.width, stage.height)
    paint_rain(pen, stage, current)
    paint_leaves(pen, stage, current)
  })
}

fn paint_rain(pen: Pen, stage: Stage, current: Current) {
  for drop in 0..(stage.width / 12.0).to_int_clamped(0, 200) {
    fallen = (noise(drop, 50) + current.seconds * 3.0).floor_mod(1.0)
    at = Point(noise(drop, 51) * (stage.width + 50.0) - fallen * 50.0, fallen * stage.surface())
    curve(pen, at, at, at + Point(7.0, -18.0), 1.2, "rgb(225 240 255 / 0.7)")
  }
}

fn paint_leaves(pen: Pen, stage: Stage, current: Current) {
  for leaf in 0..16 {
    x = (noise(leaf, 52) * 5000.0 - current.flow * 130.0).floor_mod(stage.width + 80.0) - 40.0
    at = Point(x, stage.surface() + (0.1 + 0.8 * noise(leaf, 53)) * stage.depth())
    spin = current.flow * 0.8 + F64(leaf)
    color = "hsl({25.0 + noise(leaf, 54) * 50.0} 50% 38%)"
    oval(
      pen,
      at,
      15.0 * stage.zoom(),
      (1.0 + 5.0 * spin.sin().abs()) * stage.zoom(),
      color,
      tilt: spin * 0.6,
    )
  }
}
