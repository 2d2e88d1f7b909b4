// Reads letters off the canvas by their pixels, as a player does. A pixel takes a few milliseconds
// to fetch, so this looks at as few as it can.
import test_tabs { BrowserTab, css, wait }
import ./scene/masonry { Masonry, Row }
import ./scene/point { Point }
import ./scene/stage { Stage }

// A to Z, five to a row, as they look in the middle of a stone whose radius is 15 cells. They were
// traced from DejaVu Serif, and fit only where the page gets that font.
const capitals: Str = embed "capitals.txt"
const glyph_width = 19
const glyph_height = 16
const cells_in_radius = 15.0

const glyphs: List<List<F64>> = List.filled_by(26, index => glyph(index))

fn glyph(index: Int) -> List<F64> {
  rows = capitals.lines()[index / 5 * glyph_height..][..glyph_height]
  rows.flat_map(row => {
    row.bytes[index % 5 * (glyph_width + 1)..][..glyph_width].map(cell => match cell {
      '#' => 1.0
      '+' => 0.5
      else => 0.0
    })
  })
}

// `at` is in cells from the middle of the stone. This blends the four cells around it.
fn ink_at(glyph: [F64], at: Point) -> F64 {
  (x, y) = (at.x + F64(glyph_width - 1) / 2.0, at.y + F64(glyph_height - 1) / 2.0)
  column = x.floor().to_int(0, glyph_width - 2) else return 0.0
  row = y.floor().to_int(0, glyph_height - 2) else return 0.0
  (right, down, first) = (x - x.floor(), y - y.floor(), row * glyph_width + column)
  upper = glyph[first] * (1.0 - right) + glyph[first + 1] * right
  lower = glyph[first + glyph_width] * (1.0 - right) + glyph[first + glyph_width + 1] * right
  upper * (1.0 - down) + lower * down
}

// From 0 to 1, whether the ink is lighter or darker than the stone.
fn likeness(a: [F64], b: [F64]) -> F64 {
  (mean_a, mean_b) = (a.sum() / F64(a.size), b.sum() / F64(b.size))
  var shared = 0.0, spread_a = 0.0, spread_b = 0.0
  for i in 0..a.size {
    shared += (a[i] - mean_a) * (b[i] - mean_b)
    spread_a += (a[i] - mean_a).powi(2)
    spread_b += (b[i] - mean_b).powi(2)
  }

  shared.abs() / max(1e-9, (spread_a * spread_b).sqrt())
}

// The capital that best fits what's painted there, however the stone is tilted, or "?" if none
// does. The tube's brown grit shows through a faded stone, so that's read in blue, and fits less
// well.
pub fn read_letter(tab: BrowserTab, center: Point, radius: F64, is_faded: Bool = false) -> Text {
  spots = List.filled_by(15 * 13, i => Point(F64(i % 15) - 7.0, F64(i / 15) - 6.5) * 1.25)
  shades = spots.map(spot => {
    at = center + spot * (radius / cells_in_radius)
    color = tab.color_at(css("canvas"), at.x, at.y)
    F64(if is_faded { color.b } else { color.g })
  })

  var fits = List.filled(26, 0.0)
  for tilt in [-0.2, -0.1, 0.0, 0.1, 0.2] {
    for i in 0..81 {
      shift = Point(F64(i % 9 - 4), F64(i / 9 - 4)) * 0.5
      places = spots.map(it => it + Point(it.y, -it.x) * tilt + shift)
      for index, glyph in glyphs {
        fits[index] = max(fits[index], likeness(shades, places.map(place => ink_at(glyph, place))))
      }
    }
  }

  var letter = "?", best = if is_faded { 0.5 } else { 0.7 }
  for index, fit in fits {
    if fit > best { (letter, best) = ("{Char(u8(Int('A') + index))}", fit) }
  }

  letter
}

// The water and its weeds are green, and no stone is.
fn is_stone(tab: BrowserTab, at: Point) -> Bool {
  color = tab.color_at(css("canvas"), at.x, at.y)
  color.r >= color.g or color.r > 60 and color.b >= color.g
}

// The middle of the stone's width or height, by way of a point on it.
fn middle(tab: BrowserTab, stage: Stage, from: Point, step: Point) -> Point {
  var low = from, high = from
  while low.x > step.x and is_stone(tab, low - step) { low -= step }
  while high.x < stage.width - 1.0 - step.x and is_stone(tab, high + step) { high += step }
  (low + high) / 2.0
}

pub data Sighting { letter: Text, at: Point }

pub fn stage_of(tab: BrowserTab) -> Stage {
  canvas = tab.bounding_box(css("canvas"))
  gauges = tab.bounding_box(css("header"))
  gauge_depth = (gauges.y + gauges.height - canvas.y).round()
  Stage { width: canvas.width, height: canvas.height, gauge_depth }
}

// Finds and reads the drifting stones that are wholly in view, to the right of `left`.
pub fn read_stream(tab: BrowserTab, left: F64 = 0.0) -> List<Sighting> {
  stage = stage_of(tab)
  radius = stage.gravel_radius()
  var sightings = List<Sighting>()
  for lane in 0..stage.lane_count() {
    var at = Point(left, stage.highest_lane() + F64(lane) * stage.lane_spacing())
    while at.x < stage.width - radius {
      if is_stone(tab, at) {
        var center = at
        for step in [Point(0.1, 0.0), Point(0.0, 0.1), Point(0.1, 0.0)] {
          center = middle(tab, stage, center, step * radius)
        }

        if radius <= center.x <= stage.width - radius {
          sightings.push(Sighting { letter: read_letter(tab, center, radius), at: center })
        }

        at.x = center.x + radius * 0.5
      }

      at.x += radius
    }
  }

  sightings
}

// Long enough for fresh gravel to swell to its size, and short enough that none has left the view.
pub const swelling_time = 750ms

// A pause holds the drifting stones where they are, while the picture catches up with the game.
pub fn settle(tab: BrowserTab) {
  tab.press("escape")
  wait(2s)
  tab.click("Resume")
}

// Where the case lies once it has come to rest, with this many places.
pub fn row_in(tab: BrowserTab, places: Int) -> Row {
  Masonry { span: F64(places), tube_length: 0.0 }.row(stage_of(tab))
}

// The letters in a row of `places`, from the place `from` on. An empty one reads as "?". The first
// `faded` of them are about to be shed.
pub fn read_case(
  tab: BrowserTab,
  places: Int,
  from: Int = 0,
  faded: Int = 0,
  scale: F64 = 1.0,
) -> Text {
  settle(tab)
  row = row_in(tab, places)
  List
    .filled_by(
      places - from,
      i => read_letter(
        tab,
        row.place(from + i),
        row.stone_radius() * scale,
        is_faded: from + i < faded,
      ),
    )
    .join("")
}

pub fn touch(tab: BrowserTab, at: Point) {
  tab.finger_down(css("canvas"), at.x, at.y)
  tab.finger_up()
}

pub fn touch_drifting_letter(tab: BrowserTab, letter: Str) {
  stone = read_stream(tab).first_where(it => it.letter == letter) else panic("it isn't in view")
  touch(tab, stone.at)
}
