// Turns the stream's frames into ticks for the floods. The game changes only on a tick, since each
// change has its advice worked out afresh.

pub const tick = 250ms

pub type FloodClock { seconds_since_tick: F64 = 0.0 }

pub fn FloodClock.new() -> FloodClock { FloodClock {} }

// Returns how many ticks have come.
pub fn FloodClock.advance(edit self, seconds: F64) -> Int {
  tick_seconds = F64(tick.ms()) / 1000.0
  var ticks = 0
  @seconds_since_tick += seconds
  while @seconds_since_tick >= tick_seconds {
    @seconds_since_tick -= tick_seconds
    ticks += 1
  }

  ticks
}
