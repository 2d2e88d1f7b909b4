import math { tau }
import ../words/vocabulary { Vocabulary }

type Width = Int where 240 <= it <= 3840
type Height = Int where 220 <= it <= 2160
type Length = Int where 3 <= it <= 10

// Where the canvas puts a point of the case that's painted in this pose.
fn painted_at(point: Point, pose: Pose) -> Point {
  (from_middle, sine, cosine) = (point - pose.middle, pose.tilt.sin(), pose.tilt.cos())
  pose.middle
    + pose.shift
    + Point(cosine, sine) * from_middle.x
    + Point(-sine, cosine) * from_middle.y
}

test "each stone of the case is picked where it's painted, all through a flood" (
  width: Width,
  height: Height,
  length: Length,
  verdict: Verdict,
) {
  game = Game(Vocabulary(["AAB"]), "A".repeat(length), :pool, 1)
  var scene = Scene(game, Stage { width: F64(width), height: F64(height) }, 1)
  scene.flood = Flood { verdict }
  for _ in 0..35 {
    scene.advance(0.1, game)
    row = scene.masonry.row(scene.stage)
    for index in 0..length {
      for eighth in 0..8 {
        angle = tau * F64(eighth) / 8.0
        edge = row.place(index) + Point(angle.cos(), angle.sin()) * row.stone_radius()
        expect scene.piece_at(painted_at(edge, scene.pose(game)), game) == index
      }
    }
  }
}
