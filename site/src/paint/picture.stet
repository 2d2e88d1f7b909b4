// One frame, from the back to the front.
import browser
import ../rules/game { Game }
import ../scene/point { Point }
import ../scene/scene { Pose, Scene }
import ./brush { Pen, faded, oval, placed }
import ./case { paint_anchors, paint_case, paint_shadow }
import ./hatching { paint_hatching }
import ./stones { paint_stone }
import ./storm { paint_storm }
import ./water { paint_water }

pub fn paint_picture(pen: Pen, scene: Scene, game: Game) {
  paint_water(pen, scene.stage, scene.current)
  paint_storm(pen, scene.stage, scene.current)
  paint_moored_case(pen, scene, game)

  // A flood can lift the case into the lowest lane. A touch goes to the gravel first, so that's on
  // top.
  faded(pen, 1.0 - scene.seconds_since_ending * 3.0, () => paint_gravel(pen, scene, game))
  if game.ending() == :hatched {
    mouth = scene.masonry.row(scene.stage).along(scene.masonry.span + 0.5)
    paint_hatching(pen, scene.stage, mouth, scene.seconds_since_ending)
  }
}

fn paint_moored_case(pen: Pen, scene: Scene, game: Game) {
  row = scene.masonry.row(scene.stage)
  Pose { middle, shift, tilt } = scene.pose(game)
  faded(pen, 1.0 - scene.lift() - scene.swept(game), () => paint_shadow(pen, scene.masonry, row))
  paint_anchors(pen, scene.masonry, row, game.floods.anchors, shift)
  placed(pen, middle + shift, 1.0, tilt, () => {
    pen.translate(-middle.x, -middle.y)
    paint_case(pen, scene.masonry, row, game, scene.current.seconds)
  })
}

fn paint_gravel(pen: Pen, scene: Scene, game: Game) {
  // Tapping a stone would clear the outlines, so then none of them continues the hint.
  glowing = if game.has_outlines() { none } else { game.hinted_letters().get(0) }
  for slot, stone in scene.drift.stones {
    // Gravel that hasn't begun to drift, as behind the title, isn't shown.
    if stone.age == 0.0 { continue }
    at = stone.position(scene.stage)

    // Freshly stirred gravel swells into view.
    size = scene.stage.gravel_radius() * min(1.0, stone.age * 3.5)
    tilt = (stone.age * 0.7 + F64(stone.shape)).sin() * 0.22
    letter = game.larva.stream.letter(slot)
    if glowing == letter { paint_halo(pen, at, size, scene.current.seconds) }
    paint_stone(pen, letter, stone.shape, at, size, tilt, game.course.gem)
  }
}

fn paint_halo(pen: Pen, at: Point, size: F64, seconds: F64) {
  for reach in [1.25, 1.5 + (seconds * 4.0).sin() * 0.1] {
    oval(pen, at, size * reach, size * reach, "rgb(255 222 120 / 0.5)")
  }
}
