// These read the canvas itself, and play by touching it.
import test_tabs { BrowserTab, becomes_true, css, wait }
import ./player { advice_in, build, catch_letters, letters_in, spelling_in, start_game }
import ./reading { touch }
import ./rules/mineral { Mineral }
import ./scene/point { Point }

with test_tabs

// How far down the case lies, in the window that start_game opens.
const case_level = 480.0

fn mineral_at(tab: BrowserTab, x: F64, y: F64) -> Mineral? {
  color = tab.color_at(css("canvas"), x, y)
  if color.r > 200 and color.g > 180 and color.r > color.g { return :quartz }
  if color.r > 130 and color.g < 100 and color.r > color.g * 2 { return :garnet }
  if color.r > 60 and color.b > color.g + 30 { :slate } else { none }
}

// Where the left part of a stone is, clear of its letter, in a row that has `places` in all. On a
// phone the row fills the width, along with 1.5 places for the head and 0.35 for each margin.
fn stone_x(index: Int, places: Int) -> F64 {
  390.0 * (F64(index) + 0.35 + 0.17) / (F64(places) + 2.2)
}

fn row_of(tab: BrowserTab, places: Int) -> Text {
  wait(3s)
  List
    .filled_by(places, i => "{mineral_at(tab, stone_x(i, places), case_level)?.name else "-"}")
    .join(" ")
}

test "the painted case follows the word, as stones are added, trimmed and shed" {
  tab = start_game()
  expect row_of(tab, 5) == "quartz slate quartz quartz -"
  catch_letters(tab, "VE")
  expect row_of(tab, 6) == "- slate quartz quartz garnet quartz"
  tab.press("enter")
  expect row_of(tab, 6) == "slate quartz quartz garnet quartz -"
}

test "touching the case trims it, restores it, and lets a loose stone go" {
  tab = start_game()
  catch_letters(tab, "E")
  wait(1s)
  touch(tab, Point(stone_x(0, 5), case_level))
  expect advice_in(tab).starts_with("CARE weighs")
  touch(tab, Point(stone_x(0, 5), case_level))
  expect advice_in(tab).starts_with("SCARE weighs")
  touch(tab, Point(stone_x(4, 5), case_level))
  expect tab.is_disabled("Let go")
}

test "touching a wrong stone lets it go, and keeps the ones that were caught after it" {
  tab = start_game()
  catch_letters(tab, "KE")
  wait(1s)
  touch(tab, Point(stone_x(4, 6), case_level))
  expect advice_in(tab).starts_with("SCARE weighs")
}

fn new_letter(tab: BrowserTab, loose: Str) -> Text? {
  "{try letters_in(tab).words().list().first_where(letter => not loose.contains(letter))}"
}

test "a touch lets go of just that loose stone, wherever it is in a mouth of any size" {
  set_time_limit(120s)
  tab = start_game(water: "Pool")
  var loose = ""
  for count in 1..=8 {
    for index in 0..count {
      while loose.size < count {
        expect becomes_true(60s, () => new_letter(tab, loose) is not none)
        letter = new_letter(tab, loose) else panic("no time has passed")
        catch_letters(tab, letter)
        loose.add(letter)
      }

      wait(500ms)
      touch(tab, Point(stone_x(4 + index, 4 + count), case_level + 16.0))
      expect not spelling_in(tab).contains("AR{loose}")
      loose = "{loose[..index]}{loose[index + 1..]}"
      expect spelling_in(tab).contains("AR{loose}")
    }
  }
}

// Takes back all the trimming that was asked for, and returns how much there was.
fn untrim(tab: BrowserTab) -> Int {
  var count = 0
  while tab.is_enabled("Untrim") {
    tab.press("left")
    count += 1
  }

  count
}

test "touching a kept stone trims it, and touching a shed one never trims more" {
  set_time_limit(120s)
  tab = start_game(water: "Pool")

  // SCARE needs no trimming, and ARENA sheds two stones by itself.
  (loose, least_shed) = each(("E", 0), ("ENA", 2))
  catch_letters(tab, loose)
  wait(1s)
  for trim in 0..=2 {
    for index in 0..4 {
      for _ in 0..trim { tab.press("right") }
      asked = if trim > 0 { max(trim, least_shed) } else { 0 }
      touch(tab, Point(stone_x(index, 4 + loose.size), case_level))
      is_shed = index < max(asked, least_shed)
      expect untrim(tab) == if is_shed { min(asked, index) } else { min(index + 1, 2) }
    }
  }
}

test "a stone can be touched where it's painted while a flood lifts the case" {
  tab = start_game(water: "Pool")
  build(tab, "E")
  build(tab, "NT")
  wait(1500ms)

  // RENT was too light, and its E is now half a stone downstream and most of one higher.
  (x, y) = (stone_x(1, 5) - 27.0, case_level - 48.0)
  expect mineral_at(tab, x, y) == :quartz
  touch(tab, Point(x, y))
  expect untrim(tab) == 2 and tab.is_disabled("Let go")
}

fn touch_drifting(tab: BrowserTab, mineral: Mineral) {
  for y in 150..400 by 20 {
    for x in 40..360 by 20 {
      if mineral_at(tab, F64(x), F64(y)) == mineral { return touch(tab, Point(F64(x), F64(y))) }
    }
  }

  panic("no such stone is in view")
}

test "the stone that's touched is the one that reaches the mouth" {
  set_time_limit(120s)
  tab = start_game()
  wait(1s)
  touch(tab, Point(5.0, 540.0))
  expect tab.is_disabled("Let go")
  touch_drifting(tab, :garnet)
  wait(1s)
  touch_drifting(tab, :slate)
  expect row_of(tab, 6).ends_with("garnet slate")
}

test "random clicks and keys break nothing" {
  set_time_limit(300s)
  tab = start_game()
  build(tab, "E")
  tab.run_random_steps(60)
}
