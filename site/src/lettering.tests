// The letters on the canvas are all that a player goes by, so these read them back.
import test_tabs { BrowserTab, becomes_true, css, wait }
import ./player {
  advice_in, build, catch_letters, fish_out, letters_in, spelling_in, start_game, type_letters,
}
import ./reading {
  Sighting, read_case, read_stream, row_in, settle, stage_of, swelling_time, touch,
}
import ./scene/point { Point }

with test_tabs

fn spelled(stones: [Sighting]) -> Text { stones.map(stone => stone.letter).sorted().join(" ") }

// The halo is gold, so it has much more red in it than the water does.
fn is_glowing(tab: BrowserTab, stone: Sighting) -> Bool {
  reach = stage_of(tab).gravel_radius() * 1.25
  [-reach, reach].all(
    offset => tab.color_at(css("canvas"), stone.at.x, stone.at.y + offset).r > 125
  )
}

test "the stones show the stream's letters, and a touch catches the letter that it shows" {
  set_time_limit(180s)
  (width, height) = each((390, 700), (800, 360))
  tab = start_game()
  tab.resize(width, height)
  wait(swelling_time)
  stones = read_stream(tab)
  expect stones.size == 18 and spelled(stones) == letters_in(tab)

  for stone in stones {
    touch(tab, stone.at)
    expect spelling_in(tab).contains("AR{stone.letter}")
    tab.click("Let go")
  }
}

// Waits for a new stone with this letter, and reads the end of the stream that it comes in at.
fn read_arrival(tab: BrowserTab, letter: Str) -> List<Text> {
  fish_out(tab, letter)
  expect becomes_true(120s, () => letters_in(tab).contains(letter))
  wait(1750ms)
  read_stream(tab, left: 335.0).map(stone => stone.letter)
}

test "the rest of the alphabet is painted as itself too" {
  set_time_limit(180s)
  tab = start_game(water: "Pool")

  // Every test starts with this gravel, and the one above reads it.
  expect letters_in(tab) == "A B C D E F G I K L M N O P R S T Y"
  build(tab, "E")

  // The stream brings letters that a word is waiting for, such as REJECT, RELAX and REALIZE.
  (loose, letters) = each(("", "HJQUVW"), ("LA", "X"), ("ALI", "Z"))
  catch_letters(tab, loose)
  for letter in letters.chars {
    seen = read_arrival(tab, "{letter}")
    expect seen.has("{letter}") and seen.all(it => letters_in(tab).contains(it))
  }
}

test "the case shows its word and its loose stones, as they're caught, let go and bound" {
  set_time_limit(180s)
  tab = start_game()
  expect read_case(tab, 5) == "SCAR?"
  catch_letters(tab, "TE")
  tab.press("backspace")
  catch_letters(tab, "ON")
  expect read_case(tab, 7, faded: 1) == "SCARTON"
  tab.press("enter")
  expect read_case(tab, 7) == "CARTON?"
}

test "the faded stones that are about to be shed show their own letters, whatever they weigh" {
  set_time_limit(180s)
  tab = start_game(water: "Pool")
  catch_letters(tab, "M")
  expect advice_in(tab).starts_with("ARM weighs")
  expect read_case(tab, 5, faded: 2) == "SCARM"

  // On a phone, a row this long has too few pixels to tell a faded I from an L.
  tab.resize(900, 700)
  tab.press("backspace")
  build(tab, "CHIVED")
  for _ in 0..6 { tab.press("right") }
  expect read_case(tab, 10, faded: 6) == "ARCHIVED??"
}

test "a hint shows its letters at the mouth, and just the stones with the next one glow" {
  set_time_limit(180s)
  tab = start_game()
  tab.click("Trim")
  build(tab, "E")
  wait(swelling_time)
  var stones = read_stream(tab)
  expect not stones.any(stone => is_glowing(tab, stone))
  tab.click("Hint")
  expect advice_in(tab) == "Try RENEW. Catch the glowing N next."

  // An empty place is a little smaller than a stone.
  expect read_case(tab, 7, from: 4, scale: 0.9) == "NEW"
  for letter in ["N", "E", "W"] {
    glowing = stones.filter(stone => is_glowing(tab, stone))
    expect not glowing.is_empty() and glowing == stones.filter(stone => stone.letter == letter)
    touch(tab, glowing[0].at)
    stones.retain(stone => stone != glowing[0])
    settle(tab)
  }

  expect advice_in(tab).starts_with("RENEW weighs")
  expect not stones.any(stone => is_glowing(tab, stone))
}

test "outlines take up a hint's letters, and nothing glows until they're gone" {
  set_time_limit(180s)
  tab = start_game()
  tab.click("Trim")
  build(tab, "E")
  wait(swelling_time)
  tab.click("Hint")
  fish_out(tab, "N")
  type_letters(tab, "N")
  expect advice_in(tab) == "Try RENEW. Type E next. Waiting for an N."
  expect read_case(tab, 7, from: 5, scale: 0.9) == "EW"
  stones = read_stream(tab)
  expect stones.any(stone => stone.letter == "E")
    and not stones.any(stone => is_glowing(tab, stone))

  type_letters(tab, "Z")
  tab.click("Hint")
  expect advice_in(tab) == "Try RENEW. Catch the glowing N next."
  type_letters(tab, "N")
  expect becomes_true(60s, () => advice_in(tab) == "Try RENEW. Catch the glowing E next.")
}

// A gem's white rim crosses the diagonal at about 0.9 of the radius, where a pebble has only shade.
fn has_gems_rim(tab: BrowserTab, center: Point, radius: F64) -> Bool {
  List.filled_by(12, i => center + Point(-1.0, 1.0) * (radius * (0.52 + 0.02 * F64(i)))).any(at => {
    color = tab.color_at(css("canvas"), at.x, at.y)
    color.r > 225 and color.b > 225
  })
}

test "in the daily just the gem's stones are cut as gems, and in the pool none is" {
  set_time_limit(180s)
  (water, gem) = each(("Daily", "E"), ("Pool", "none"))
  tab = start_game(water: water)
  tab.resize(600, 700)
  wait(swelling_time)
  stones = read_stream(tab)
  expect spelled(stones) == letters_in(tab) and letters_in(tab).contains("E")
  for stone in stones {
    expect has_gems_rim(tab, stone.at, stage_of(tab).gravel_radius()) == (stone.letter == gem)
  }

  build(tab, "E")
  catch_letters(tab, "D")
  expect read_case(tab, 6) == "SCARED"
  row = row_in(tab, 6)
  for i, letter in "SCARED".char_list() {
    expect has_gems_rim(tab, row.place(i), row.stone_radius()) == ("{letter}" == gem)
  }
}
