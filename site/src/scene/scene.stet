// Everything that moves in the picture but has no say in the rules.
import math { pi }
import ../rules/floods { Verdict }
import ../rules/game { Game }
import ./current { Current }
import ./drift { Drift }
import ./masonry { Masonry }
import ./point { Point }
import ./stage { Stage }

const flood_seconds = 3.0

// The water starts to rise this many milliseconds before a flood.
const warning_time = 9000.0

pub data Flood { verdict: Verdict, age: F64 = 0.0 }

// How the case has moved from where it lies at rest: it's turned about `middle`, and then shifted.
pub data Pose { middle: Point, shift: Point, tilt: F64 }

pub data Scene {
  stage: Stage,
  drift: Drift,
  masonry: Masonry,
  current: Current = Current {},
  flood: Flood? = none,
  seconds_since_ending: F64 = 0.0,
}

pub fn Scene.new(game: Game, stage: Stage, seed: Int) -> Scene {
  Scene { stage, drift: Drift(seed, stage), masonry: Masonry(game, stage) }
}

pub fn Scene.resize(edit self, stage: Stage) {
  @stage = stage
  @drift.fit(stage)
}

// The gravel is moved separately, since it stands still during a pause and the scenery doesn't.
pub fn Scene.advance(edit self, seconds: F64, game: Game) {
  if game.is_over() { @seconds_since_ending += seconds }
  if edit @flood is some(flood) { flood.age += seconds }
  if (@flood?.age else 0.0) >= flood_seconds or game.ending() == :hatched { @flood = none }
  @current.advance(seconds, @wanted_surge(game))
  @masonry.advance(seconds, game, @stage)
}

fn Scene.wanted_surge(self, game: Game) -> F64 {
  if @flood is not none { return 1.0 }
  if game.is_over() or not game.floods.water.is_timed { return 0.0 }
  0.35 * max(0.0, 1.0 - F64(game.floods.wait) / warning_time)
}

// How far the flood has lifted the case off the bed, from 0 to 1.
pub fn Scene.lift(self) -> F64 {
  flood = @flood else return 0.0
  (flood.age / flood_seconds * pi).sin() * (if flood.verdict == :torn { 1.0 } else { 0.08 })
}

// How far a case with no anchors has been carried, in widths of the stage.
pub fn Scene.swept(self, game: Game) -> F64 {
  if game.ending() == :swept_away { min(@seconds_since_ending / 2.0, 2.0).powi(2) } else { 0.0 }
}

// A flood lifts the whole case, and rocks it. With no anchor left, it tumbles away.
pub fn Scene.pose(self, game: Game) -> Pose {
  row = @masonry.row(@stage)
  Pose {
    middle: row.along(@masonry.span / 2.0),
    shift: Point(-0.5, -0.8) * (row.pitch * @lift())
      - Point(@stage.width, @stage.depth() / 2.0) * @swept(game),
    tilt: (@current.seconds * 9.0).sin() * 0.07 * @lift() - @swept(game) * 1.5,
  }
}

// Which of the case's stones, or of the letters at its mouth, is painted at this point.
pub fn Scene.piece_at(self, point: Point, game: Game) -> Int? {
  Pose { middle, shift, tilt } = @pose(game)
  @masonry.piece_at(middle + (point - shift - middle).turned(-tilt), @stage, game.outlines().size)
}
