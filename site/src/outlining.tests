// A letter that's typed while it isn't in reach waits at the mouth as an outline.
import test_tabs { BrowserTab, becomes_true, css, wait }
import ./player {
  advice_in, build, fish_out, hinted_letter, letters_in, open_title, score_in, start_game,
  start_without, type_letters,
}
import ./reading { read_case, row_in, settle, swelling_time, touch, touch_drifting_letter }
import ./scene/point { Point }

with test_tabs

// An outline's white frame has corners where no stone reaches.
fn is_framed(tab: BrowserTab, center: Point, radius: F64) -> Bool {
  [Point(-1.0, -1.0), Point(1.0, 1.0)].all(corner => [0.82, 0.86, 0.9].any(reach => {
    at = center + corner * (radius * reach)
    tab.color_at(css("canvas"), at.x, at.y).b > 215
  }))
}

// Has a # for each place with an outline.
fn frames_in(tab: BrowserTab, places: Int) -> Text {
  settle(tab)
  row = row_in(tab, places)
  marks = List.filled_by(places, i => is_framed(tab, row.place(i), row.stone_radius()))
  marks.map(it => if it { "#" } else { "-" }).join("")
}

test "a letter that's in reach is caught at once, with no outline" {
  tab = start_game(water: "Pool")
  type_letters(tab, "E")
  expect advice_in(tab) == "SCARE weighs 6 and scores 24. Bind it, or keep catching."
  expect frames_in(tab, 5) == "-----"
  tab.press("enter")
  expect score_in(tab) == "24 points"
}

test "letters wait behind one that isn't in reach, and are filled in order" {
  set_time_limit(180s)
  tab = start_without("L")
  water = letters_in(tab)
  type_letters(tab, "LET")
  expect advice_in(tab) == "SCARLET weighs 8 and scores 32. Waiting for an L."
  expect read_case(tab, 7) == "SCARLET" and frames_in(tab, 7) == "----###"
  expect letters_in(tab) == water

  expect becomes_true(60s, () => not advice_in(tab).contains("Waiting"))
  expect read_case(tab, 7) == "SCARLET" and frames_in(tab, 7) == "-------"
  expect score_in(tab) == "0 points"
  tab.press("enter")
  expect score_in(tab) == "32 points" and read_case(tab, 8) == "SCARLET?"
}

test "a pause fills nothing, and outlines can be taken back by Backspace, Let go or a touch" {
  set_time_limit(180s)
  tab = start_without("L")
  type_letters(tab, "LET")
  tab.press("escape")
  wait(1m)
  tab.click("Resume")
  expect frames_in(tab, 7) == "----###"
  if each(true, false) { tab.press("backspace") } else { tab.click("Let go") }
  expect frames_in(tab, 6) == "----##" and advice_in(tab).starts_with("SCARLE… begins")
  touch(tab, row_in(tab, 6).place(4))
  wait(500ms)
  expect advice_in(tab) == "SCARE weighs 6 and scores 24. Bind it, or keep catching."
}

test "even a stone that's in reach fills nothing until the pause is over" {
  tab = start_game(water: "Pool")

  // A hinted stone that's caught always has a twin upstream.
  tab.click("Hint")
  letter = hinted_letter(tab)
  fish_out(tab, letter)
  type_letters(tab, letter)
  tab.press("escape")

  // This changes the number of lanes, which brings every stone into view.
  tab.resize(800, 360)
  wait(3s)
  expect letters_in(tab).contains(letter) and advice_in(tab).contains("Waiting for")
  tab.click("Resume")
  wait(500ms)
  expect not advice_in(tab).contains("Waiting for") and tab.is_enabled("Let go")
}

test "the trim counts an outline as a letter of the word" {
  set_time_limit(180s)
  tab = start_without("D")
  type_letters(tab, "ED")
  tab.click("Trim")
  expect advice_in(tab) == "CARED weighs 7 and scores 21. Waiting for a D."
  expect read_case(tab, 6, faded: 1) == "SCARED" and frames_in(tab, 6) == "-----#"

  // Quartz is nearly white, unless it's faded.
  row = row_in(tab, 6)
  edges = [0, 2].map(i => row.place(i) + Point(-0.7, -0.2) * row.stone_radius())
  expect edges.map(at => tab.color_at(css("canvas"), at.x, at.y).r > 215) == [false, true]

  touch(tab, row.place(4))
  expect advice_in(tab) == "CARD weighs 6 and scores 18. Waiting for a D."
}

test "the mouth holds eight outlines, and touching a drifting stone clears them" {
  set_time_limit(180s)
  tab = start_game(water: "Pool")

  // In a row this long, a frame needs a phone's finer pixels to fill any one of them.
  tab.resize(390, 700, pixel_ratio: 2.0)
  wait(swelling_time)
  type_letters(tab, "Z")
  expect advice_in(tab)
    == "No known word fits SCAR + Z. Words have ten letters at most. Let a letter go. Waiting for a Z."
  expect frames_in(tab, 5) == "----#"
  type_letters(tab, "EEEEEEE")
  expect advice_in(tab).contains("SCAR + ZEEEEEEE.")
  type_letters(tab, "E")
  expect advice_in(tab) == "The larva can't hold any more. Let a letter go."
  expect frames_in(tab, 12) == "----########"

  touch_drifting_letter(tab, "E")
  expect advice_in(tab) == "SCARE weighs 6 and scores 24. Bind it, or keep catching."
  expect frames_in(tab, 5) == "-----"
}

test "whatever drops a daily's loose stones drops its outlines" {
  set_time_limit(120s)
  tab = start_game(water: "Daily")
  build(tab, "E")
  fish_out(tab, "C")
  type_letters(tab, "CROW")
  expect advice_in(tab) == "SCARECROW weighs 13 and scores 65. Waiting for a C."
  match each("reload", "leave", "other tab") {
    "reload" => {
      tab.reload()
      tab.click("Continue")
    }
    "leave" => {
      tab.press("escape")
      tab.click("Leave for now")
      tab.click("Continue")
    }
    else => {
      other = open_title()
      other.click("Continue")
      other.click("Hint")
    }
  }

  expect advice_in(tab).contains("SCARE") and not advice_in(tab).contains("Waiting")
  expect score_in(tab) == "48 points" and tab.is_disabled("Let go")
}

test "a hint clears the outlines" {
  tab = start_game(water: "Pool")
  type_letters(tab, "Z")
  tab.click("Hint")
  expect advice_in(tab).starts_with("Try ") and advice_in(tab).contains("Catch the glowing")
  expect tab.is_disabled("Let go")
}

test "on a small phone, SCARECROW and eight outlines are all on screen" {
  set_time_limit(180s)
  tab = start_game(water: "Pool")
  build(tab, "ECROW")
  type_letters(tab, "ZMHOWBAN")
  tab.resize(320, 568, pixel_ratio: 2.0)
  expect read_case(tab, 17) == "SCARECROWZMHOWBAN"
  row = row_in(tab, 17)
  expect 0.0 <= row.along(0.0).x and row.along(17.0).x <= 320.0
}

test "the help explains the outlines" {
  tab = start_game()
  tab.press("escape")
  expect tab.has_text(css("dialog"), "waits as a square outline")
}
