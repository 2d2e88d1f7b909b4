// Everything that moves in the picture but has no say in the rules.
import math { pi }
import ../rules/floods { Verdict }
import ../rules/game { Game }
import ./current { Current }
import ./drift { Drift }
import ./masonry { Masonry }
import ./stage { Stage }

const flood_seconds = 3.0

// The water starts to rise this many milliseconds before a flood.
const warning_time = 9000.0

pub data Flood { verdict: Verdict, age: F64 = 0.0 }

pub data Scene {
  stage: Stage,
  drift: Drift,
  masonry: Masonry,
  current: Current = Current {},
  flood: Flood? = none,
  seconds_since_ending: F64 = 0.0,
}

pub fn Scene.new(game: Game, stage: Stage, seed: Int) -> Scene {
  Scene { stage, drift: Drift(seed, stage), masonry: Masonry(game, stage) }
}

pub fn Scene.resize(edit self, stage: Stage) {
  @stage = stage
  @drift.fit(stage)
}

// The gravel is moved separately, since it stands still during a pause and the scenery doesn't.
pub fn Scene.advance(edit self, seconds: F64, game: Game) {
  if game.is_over() { @seconds_since_ending += seconds }
  if edit @flood is some(flood) { flood.age += seconds }
  if (@flood?.age else 0.0) >= flood_seconds or game.ending() == :hatched { @flood = none }
  @current.advance(seconds, @wanted_surge(game))
  @masonry.advance(seconds, game, @stage)
}

fn Scene.wanted_surge(self, game: Game) -> F64 {
  if @flood is not none { return 1.0 }
  if game.is_over() or not game.floods.water.is_timed { return 0.0 }
  0.35 * max(0.0, 1.0 - F64(game.floods.wait) / warning_time)
}

// How far the flood has lifted the case off the bed, from 0 to 1.
pub fn Scene.lift(self) -> F64 {
  flood = @flood else return 0.0
  (flood.age / flood_seconds * pi).sin() * (if flood.verdict == :torn { 1.0 } else { 0.08 })
}
