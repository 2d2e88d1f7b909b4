// Everything that moves in the picture but has no say in the rules.
import ../rules/stream { Slot }
import ./current { Current }
import ./drift { Drift }
import ./stage { Stage }

pub data Scene { stage: Stage, drift: Drift, current: Current = Current {} }

// Returns the slots whose stones have drifted away.
pub fn Scene.advance(edit self, seconds: F64) -> List<Slot> {
  @current.advance(seconds, 0.0)
  @drift.advance(seconds * @current.speed())
}
