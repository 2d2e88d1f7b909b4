// Where things go on a canvas of any size. The stream flows from right to left.

// A stone bobs up and down by at most this share of the distance between lanes.
const bob_share = 0.09

// The least distance between two stones in a lane, in canvas widths for each lane that there is.
pub const gap_per_lane = 0.028

pub type LaneCount = Int where 2 <= it <= 5

// `gauge_depth` is how far down from the top the gauges reach. The water begins below them.
pub data Stage { width: F64 = 1280.0, height: F64 = 660.0, gauge_depth: F64 = 0.0 }

// How large to draw things, which is 1 on a laptop.
pub fn Stage.zoom(self) -> F64 { min(@height / 660.0, 0.62 + @width / 2400.0).clamp(0.5, 1.5) }

pub fn Stage.surface(self) -> F64 { max(@gauge_depth, (@height * 0.2).clamp(60.0, 150.0)) }
pub fn Stage.bed(self) -> F64 { @height - 74.0 * @zoom() }
pub fn Stage.depth(self) -> F64 { @bed() - @surface() }

// Gravel drifts between these two heights, clear of both the surface and the larva.
pub fn Stage.highest_lane(self) -> F64 { @surface() + 50.0 * @zoom() }
pub fn Stage.lowest_lane(self) -> F64 { @bed() - 140.0 * @zoom() }

// A phone on its side has room for fewer lanes.
pub fn Stage.lane_count(self) -> LaneCount {
  needed = @full_radius() / (0.5 - bob_share)
  ((@lowest_lane() - @highest_lane()) / needed + 1.0).floor().to_int_clamped(2, 5)
}

pub fn Stage.lane_spacing(self) -> F64 {
  (@lowest_lane() - @highest_lane()) / F64(@lane_count() - 1)
}

// In a tall window the lanes are far apart, and a full bob would break the surface.
pub fn Stage.bob_height(self) -> F64 { min(@lane_spacing(), 100.0 * @zoom()) * bob_share }

// In the smallest windows, stones shrink to keep clear of each other.
pub fn Stage.gravel_radius(self) -> F64 {
  between_lanes = @lane_spacing() * (0.5 - bob_share)
  along_lane = @width * gap_per_lane * F64(@lane_count()) / 2.0
  min(between_lanes, along_lane).clamp(1.0, @full_radius())
}

fn Stage.full_radius(self) -> F64 { 27.0 * @zoom() }
