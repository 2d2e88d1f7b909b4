// Where things go on a canvas of any size. The stream flows from right to left.

pub data Stage { width: F64 = 1280.0, height: F64 = 660.0 }

// How large to draw things, which is 1 on a laptop.
pub fn Stage.zoom(self) -> F64 { min(@height / 660.0, 0.62 + @width / 2400.0).clamp(0.5, 1.5) }

pub fn Stage.surface(self) -> F64 { (@height * 0.2).clamp(60.0, 150.0) }
pub fn Stage.bed(self) -> F64 { @height - 74.0 * @zoom() }
pub fn Stage.depth(self) -> F64 { @bed() - @surface() }

// Gravel drifts between these two heights, clear of both the surface and the larva.
pub fn Stage.highest_lane(self) -> F64 { @surface() + 50.0 * @zoom() }
pub fn Stage.lowest_lane(self) -> F64 { @bed() - 140.0 * @zoom() }
pub fn Stage.gravel_radius(self) -> F64 { 27.0 * @zoom() }
