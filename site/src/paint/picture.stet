// One frame, from the back to the front.
import browser
import ../rules/game { Game }
import ../scene/scene { Scene }
import ./brush { Pen }
import ./case { paint_case }
import ./stones { paint_stone }
import ./water { paint_water }

pub fn paint_picture(pen: Pen, scene: Scene, game: Game) {
  paint_water(pen, scene.stage, scene.current)
  paint_gravel(pen, scene, game)
  paint_case(pen, scene.masonry, scene.masonry.row(scene.stage), game, scene.current.seconds)
}

fn paint_gravel(pen: Pen, scene: Scene, game: Game) {
  for slot, stone in scene.drift.stones {
    at = stone.position(scene.stage)

    // Freshly stirred gravel swells into view.
    size = scene.stage.gravel_radius() * min(1.0, 0.05 + stone.age * 3.5)
    tilt = (stone.age * 0.7 + F64(stone.shape)).sin() * 0.22
    paint_stone(pen, game.larva.stream.letter(slot), stone.shape, at, size, tilt)
  }
}
