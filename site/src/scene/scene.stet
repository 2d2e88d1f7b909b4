// Everything that moves in the picture but has no say in the rules.
import ../rules/game { Game }
import ../rules/stream { Slot }
import ./current { Current }
import ./drift { Drift }
import ./masonry { Masonry }
import ./stage { Stage }

pub data Scene { stage: Stage, drift: Drift, masonry: Masonry, current: Current = Current {} }

pub fn Scene.new(game: Game, stage: Stage, seed: Int) -> Scene {
  Scene { stage, drift: Drift(seed), masonry: Masonry(game, stage) }
}

// Returns the slots whose stones have drifted away.
pub fn Scene.advance(edit self, seconds: F64, game: Game) -> List<Slot> {
  @current.advance(seconds, 0.0)
  @masonry.advance(seconds, game, @stage)
  @drift.advance(seconds * @current.speed())
}
