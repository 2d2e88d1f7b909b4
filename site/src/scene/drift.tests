import ./masonry { Masonry }

const phone = Stage { width: 360.0, height: 520.0 }

// The canvas in a window of 800 by 360.
const phone_on_its_side = Stage { width: 800.0, height: 280.0 }

// style.css keeps the canvas at least 220 high.
type Width = Int where 240 <= it <= 3840
type Height = Int where 220 <= it <= 2160

type Event = catch_stone(Slot) | pass(tenths: u8) | bind | resize(Width, Height)

fn expect_apart(drift: Drift, stage: Stage) {
  radius = stage.gravel_radius()
  row = Masonry { span: 4.0, tube_length: 3.0 }.row(stage)
  for shown in drift.in_view() {
    center = drift.stones[shown].position(stage)
    expect drift.stone_at(center, stage) == shown
    expect drift.stones.count(other => other.position(stage).distance_to(center) < radius * 1.999)
      == 1
    expect stage.surface() < center.y - radius

    // A touch that's meant for the case can't catch a drifting stone.
    expect drift.stone_at(Point(center.x, row.tail.y - row.pitch * 0.75), stage) is none
  }
}

test "stones never cover each other, and each can be picked" (seed: u8, caught: List<Slot>) {
  stage = each(Stage {}, phone, phone_on_its_side)
  var drift = Drift(seed, stage)
  expect drift.in_view().size == stone_count
  for slot in caught {
    drift.send_upstream(slot)
    _ = drift.advance(0.7)
    expect_apart(drift, stage)
  }
}

test "stones keep apart at every height, as the lanes pass each other" {
  width = each(240.0, 320.0, 568.0, 800.0, 2560.0)
  for height in 220..2200 by 19 {
    stage = Stage { width, height: F64(height) }
    var drift = Drift(height, stage)
    for _ in 0..20 {
      expect_apart(drift, stage)
      _ = drift.advance(2.0)
    }
  }
}

test "stones keep apart when the window is resized during play" (seed: u8, events: List<Event>) {
  var stage = Stage {}, drift = Drift(seed, stage)
  for event in events {
    match event {
      :catch_stone(slot) => drift.send_upstream(slot)
      :pass(tenths) => _ = drift.advance(F64(tenths) / 10.0)
      :bind => drift.scatter()
      :resize(width, height) => {
        stage = Stage { width: F64(width), height: F64(height) }
        drift.fit(stage)
      }
    }

    expect_apart(drift, stage)
  }
}

type GaugeDepth = Int where 50 <= it <= 160

// gauges.css keeps at least 160 below the gauges.
test "stones keep apart below gauges of any depth" (width: Width, depth: GaugeDepth, spare: u8) {
  height = max(220, depth + 160 + Int(spare))
  stage = Stage { width: F64(width), height: F64(height), gauge_depth: F64(depth) }
  expect stage.surface() >= F64(depth)
  var drift = Drift(1, stage)
  for _ in 0..10 {
    expect_apart(drift, stage)
    _ = drift.advance(2.0)
  }
}

test "stones don't keep apart by being too small to read" {
  expect [Stage {}, phone_on_its_side].map(stage => stage.gravel_radius()) == [27.0, 13.5]
  for height in 220..1100 {
    expect Stage { width: 568.0, height: F64(height) }.gravel_radius() >= 11.0
  }
}

test "a slot is back in view within 15 seconds, however many stones are caught" (
  seed: u8,
  caught: List<Slot>,
  last: Slot,
) {
  var drift = Drift(seed, Stage { height: each(660.0, 320.0, 280.0, 220.0) })
  for slot in caught + [last] { drift.send_upstream(slot) }

  var seconds = 0.0
  while not drift.stones[last].is_in_view() {
    _ = drift.advance(0.25)
    seconds += 0.25
    expect seconds <= 15.0
  }
}

expect Drift(1, Stage {}).stone_at(Point(640.0, 5.0), Stage {}) is none

test "catching quickly doesn't push the stream ever further upstream" {
  var drift = Drift(0, Stage {})
  for turn in 0..200 { drift.send_upstream(turn % 7) }
  expect drift.stones.all(stone => stone.across < 1.4)
}

test "a stone can be caught only while it's in view" {
  var drift = Drift(1, Stage {})
  drift.send_upstream(0)
  expect not drift.in_view().has(0)
  _ = drift.advance(2.0)
  expect drift.in_view().has(0)
  drift.stones[0].across = -0.05
  expect not drift.in_view().has(0)
}

expect [660.0, 320.0, 280.0, 220.0].map(height => Stage { height }.lane_count()) == [5, 4, 3, 2]
