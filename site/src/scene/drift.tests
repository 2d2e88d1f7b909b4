const phone = Stage { width: 360.0, height: 520.0 }

test "stones never cover each other, and each can be picked" (seed: u8, caught: List<Slot>) {
  stage = each(Stage {}, phone)
  var drift = Drift(seed)
  expect drift.in_view().size == stone_count
  for slot in caught {
    drift.send_upstream(slot)
    _ = drift.advance(0.7)
    for shown in drift.in_view() {
      center = drift.stones[shown].position(stage)
      expect drift.stone_at(center, stage) == shown
      expect drift.stones.count(
        other => other.position(stage).distance_to(center) < stage.gravel_radius() * 1.9
      ) == 1
    }
  }
}

test "a slot is back in view within 15 seconds, however many stones are caught" (
  seed: u8,
  caught: List<Slot>,
  last: Slot,
) {
  var drift = Drift(seed)
  for slot in caught + [last] { drift.send_upstream(slot) }

  var seconds = 0.0
  while not drift.stones[last].is_in_view() {
    _ = drift.advance(0.25)
    seconds += 0.25
    expect seconds <= 15.0
  }
}

expect Drift(1).stone_at(Point(640.0, 5.0), Stage {}) is none

test "catching quickly doesn't push the stream ever further upstream" {
  var drift = Drift(0)
  for turn in 0..200 { drift.send_upstream(turn % 7) }
  expect drift.stones.all(stone => stone.across < 1.4)
}

test "a stone can be caught only while it's in view" {
  var drift = Drift(1)
  drift.send_upstream(0)
  expect not drift.in_view().has(0)
  _ = drift.advance(2.0)
  expect drift.in_view().has(0)
  drift.stones[0].across = -0.05
  expect not drift.in_view().has(0)
}
