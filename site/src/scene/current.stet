// The state of the water, from which all the scenery's motion is worked out.

pub data Current {
  seconds: F64 = 0.0,
  // How far the water has moved, in seconds' worth of calm flow.
  flow: F64 = 0.0,
  // From 0 in calm water to 1 at the height of a flood.
  surge: F64 = 0.0,
}

// The share of its remaining distance that something covers in this time, as it eases to a stop.
pub fn easing(rate: F64, seconds: F64) -> F64 { 1.0 - (-rate * seconds).exp() }

pub fn Current.speed(self) -> F64 { 1.0 + 5.0 * @surge * @surge }

pub fn Current.advance(edit self, seconds: F64, wanted_surge: F64) {
  @seconds += seconds
  @surge += (wanted_surge - @surge) * easing(2.5, seconds)
  @flow += seconds * @speed()
}
