// Where each of the stream's stones has drifted to. All the stones in a lane move at one speed, so
// they never cover each other.
import random { Rng }
import ../rules/stream { Slot, stone_count }
import ./point { Point }
import ./stage { LaneCount, Stage, gap_per_lane }

// These are in canvas widths, so a stone stays in reach for as long on a phone as on a desk.
const lane_speeds = [0.064, 0.052, 0.06, 0.048, 0.056]
const margin = 0.06

pub data Drifter { lane: Int, across: F64, shape: Int, age: F64 = 0.0 }

pub fn Drifter.is_in_view(self) -> Bool { -0.01 <= @across <= 1.01 }

pub fn Drifter.position(self, stage: Stage) -> Point {
  bob = (@age * 0.9 + F64(@shape)).sin() * stage.bob_height()
  Point(@across * stage.width, stage.highest_lane() + F64(@lane) * stage.lane_spacing() + bob)
}

// There's a stone for each of the stream's slots.
pub type Drift { pub readonly stones: List<Drifter>, lane_count: LaneCount, rng: Rng }

pub fn Drift.new(seed: Int, stage: Stage) -> Drift {
  var drift = Drift { stones: [], lane_count: stage.lane_count(), rng: random.new(seed) }
  drift.scatter()
  drift
}

// The stones stay where they are, unless the stage has a different number of lanes.
pub fn Drift.fit(edit self, stage: Stage) {
  if stage.lane_count() == @lane_count { return }
  @lane_count = stage.lane_count()
  @scatter()
}

fn Drift.least_gap(self) -> F64 { gap_per_lane * F64(@lane_count) }

// Spreads the stones over the view. They're shuffled, or the promised word could be read off them.
pub fn Drift.scatter(edit self) {
  @stones.clear()
  lanes = [0, 2, 4, 1, 3].filter(lane => lane < @lane_count)
  for i in 0..stone_count {
    across = 0.12 + 0.8 * F64(i) / F64(stone_count) + @least_gap() / 2.0 * @rng.float()
    @stones.push(Drifter { lane: lanes[i % lanes.size], across, shape: @rng.below(1000) })
  }

  @rng.shuffle(edit @stones)
}

// Returns the slots whose stones have left the view, and been replaced upstream.
pub fn Drift.advance(edit self, seconds: F64) -> List<Slot> {
  for edit stone in @stones {
    stone.age += seconds
    stone.across -= lane_speeds[stone.lane] * seconds
  }

  gone = @slots_where(slot => @stones[slot].across < -margin)
  for slot in gone { @send_upstream(slot) }
  gone
}

// Starts a slot's next stone in the nearest free place upstream. Of lanes that tie, it takes the
// one with the fewest stones at its upstream end.
pub fn Drift.send_upstream(edit self, slot: Slot) {
  @stones[slot].across = -1.0
  lanes = List.filled_by(@lane_count, lane => lane)
  lane = lanes.sorted_by(it => (@free_place(it).ordered_bits(), @crowding(it)))[0]
  @stones[slot] = Drifter { lane, across: @free_place(lane), shape: @rng.below(1000) }
}

fn Drift.crowding(self, lane: Int) -> Int {
  @stones.count(stone => stone.lane == lane and stone.across > 0.7)
}

fn Drift.free_place(self, lane: Int) -> F64 {
  var across = 1.0 + margin
  while @stones.any(stone => stone.lane == lane and (stone.across - across).abs() < @least_gap()) {
    across += 0.01
  }

  across
}

// The stones that can be caught, beginning with the one that's about to be lost.
pub fn Drift.in_view(self) -> List<Slot> {
  var slots = @slots_where(slot => @stones[slot].is_in_view())
  slots.sort_with((a, b) => @stones[a].across < @stones[b].across)
  slots
}

// The stone nearest to a point. The stones are moving, so a near miss counts.
pub fn Drift.stone_at(self, point: Point, stage: Stage) -> Slot? {
  var nearest: Slot? = none, reach = stage.gravel_radius() * 1.5
  for slot in @in_view() {
    distance = @stones[slot].position(stage).distance_to(point)
    if distance < reach { (nearest, reach) = (slot, distance) }
  }

  nearest
}

fn Drift.slots_where(self, is_wanted: fn(Slot) -> Bool) -> List<Slot> {
  List.filled_by(@stones.size, slot => Slot(slot)).filter(slot => is_wanted(slot))
}
