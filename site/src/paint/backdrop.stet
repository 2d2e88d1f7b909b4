// The scenery that never moves. It has thousands of shapes, so it isn't painted for each frame.
import browser
import ../scene/point { Point }
import ../scene/stage { Stage }
import ./brush { Pen, curve, fade, noise, oval, trace_ridge }

pub fn paint_backdrop(canvas: HTMLCanvasElement, stage: Stage, pixel_ratio: F64) {
  canvas.width = (stage.width * pixel_ratio).ceil()
  canvas.height = (stage.height * pixel_ratio).ceil()
  pen = canvas.get_context("2d") else panic("this browser can't draw on a canvas")
  pen.scale(pixel_ratio, pixel_ratio)
  paint_bank(pen, stage)
  paint_depths(pen, stage)
  paint_bed(pen, stage)
}

fn paint_bank(pen: Pen, stage: Stage) {
  surface = stage.surface()
  pen.fill_style = fade(pen, 0.0, surface, ["#bfe0dc", "#fdf0c8"])
  pen.fill_rect(0, 0, stage.width, surface)
  for layer, color in ["#b5d2ae", "#86b591", "#5a9578"] {
    rise = surface * (0.42 - 0.14 * F64(layer))
    pen.fill_style = color
    trace_ridge(pen, stage.width, surface, x => {
      surface - rise * (1.0 + 0.35 * (x / 170.0 + F64(layer) * 2.0).sin() + 0.1 * (x / 41.0).sin())
    })

    pen.fill()
  }

  for reed in 0..(stage.width / 14.0).to_int_clamped(0, 300) {
    root = Point(noise(reed / 7, 1) * stage.width + noise(reed, 2) * 50.0, surface)
    tip = root + Point(noise(reed, 3) - 0.6, -0.6 - noise(reed, 4)) * (surface * 0.3)
    curve(pen, root, Point(root.x, tip.y + 12.0), tip, 1.6, "#38705a")
    if reed % 4 == 0 {
      oval(pen, tip, 2.4, 7.0, "#6b4f35", tilt: (tip.x - root.x) / 30.0)
    }
  }
}

fn paint_depths(pen: Pen, stage: Stage) {
  pen.fill_style =
    fade(pen, stage.surface(), stage.bed(), ["#49ab9f", "#227f80", "#145862", "#0e404d"])
  pen.fill_rect(0, stage.surface(), stage.width, stage.height)
  for boulder in 0..(stage.width / 70.0).to_int_clamped(0, 60) {
    size = (50.0 + noise(boulder, 5) * 110.0) * stage.zoom()
    center = Point(noise(boulder, 6) * stage.width, stage.bed())
    oval(pen, center, size, size * 0.72, "rgb(8 44 56 / 0.3)", tilt: noise(boulder, 7) - 0.5)
  }
}

fn paint_bed(pen: Pen, stage: Stage) {
  (top, thickness) = (stage.bed(), stage.height - stage.bed())
  pen.fill_style = "#34534f"
  pen.fill_rect(0, top, stage.width, thickness)

  // The pebbles go from far to near, so that the near ones overlap the others.
  count = stage.width.to_int_clamped(1, 4000)
  for pebble in 0..count {
    nearness = F64(pebble) / F64(count)
    size = (3.0 + noise(pebble, 8).powi(4) * 15.0 + nearness * 5.0) * stage.zoom()
    center = Point(noise(pebble, 9) * stage.width, top + nearness * thickness)
    color = "hsl({60.0 + noise(pebble, 10) * 140.0} 15% {25.0 + noise(pebble, 11) * 18.0}%)"
    oval(pen, center + Point(0.0, size * 0.2), size * 1.05, size * 0.68, "rgb(6 28 34 / 0.45)")
    oval(pen, center, size, size * 0.66, color, tilt: noise(pebble, 12) - 0.5)
    oval(
      pen,
      center + Point(0.15, -0.25) * size,
      size * 0.55,
      size * 0.25,
      "rgb(220 255 240 / 0.1)",
    )
  }

  // The bed fades into the color of the controls below it.
  pen.fill_style =
    fade(pen, top, stage.height, ["rgb(9 30 38 / 0)", "rgb(9 30 38 / 0.3)", "#091e26"])
  pen.fill_rect(0, top, stage.width, thickness + 1.0)
}
