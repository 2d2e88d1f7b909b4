// Nothing that a player needs may be covered or cut off, whatever the size of the window.
import test_tabs { BoundingBox, BrowserTab, css, wait }
import ./player {
  advice_in, build, build_par, catch_letters, choose, enter_letters, fish_out, give_up, letters_in,
  open_title, start_game, type_letters,
}
import ./reading { stage_of }

with test_tabs

// These are common sizes, and both sides of each size at which the styles change.
const widths = [320, 360, 390, 439, 440, 500, 501, 568, 620, 621, 800, 1280]
const heights = [320, 360, 454, 480, 481, 520, 568, 700, 740, 741, 800]

fn in_each_window(tab: BrowserTab, check: fn(Int, Int)) {
  for width in widths {
    for height in heights {
      tab.resize(width, height)
      check(width, height)
    }
  }
}

test "nothing lies over the gravel or the case, with news of a molt, or a molt and a flood" {
  set_time_limit(180s)
  water_name = each("Pool", "Brook")
  tab = start_game(water: water_name)
  build(tab, "E")
  build(tab, "NT")
  in_each_window(tab, (_, _) => {
    stage = stage_of(tab)
    top = stage.highest_lane() - stage.bob_height() - stage.gravel_radius()
    panels = tab.bounding_boxes(css("header .panel"))
    expect panels.size == 5 and panels.all(panel => panel.y + panel.height <= top)
    expect not tab.overflows_horizontally(css("header"))

    expect tab.has_text(css("main"), "molted")
    expect tab.has_text(css("main"), "tore an anchor") == (water_name == "Pool")
    canvas = tab.bounding_box(css("canvas"))
    water = BoundingBox { ..canvas, y: top, height: stage.bed() - top }
    shown = tab.bounding_boxes(css("header, footer, p, ul, button"))
    expect not shown.any(box => box.overlaps(water))

    expect tab.bounding_box(css("footer [role=status]")).y + 0.01 >= canvas.y + canvas.height

    // The gauges don't squeeze the stones until they can't be read.
    expect stage.gravel_radius() >= 8.9
  })
}

// The advice is wholly between the canvas and the buttons, and so is at least a line of endings.
fn expect_clear_guidance(tab: BrowserTab) {
  canvas = tab.bounding_box(css("canvas"))
  bottom = tab.bounding_box(css(".buttons")).y
  for box in tab.bounding_boxes(css(".guidance > *")) {
    expect canvas.y + canvas.height <= box.y + 0.01 and box.y + box.height <= bottom
    expect box.height >= 15.0
  }

  expect not tab.overflows_horizontally(css("footer"))
}

test "the longest advice and lists of endings are clear of the canvas and the buttons" {
  set_time_limit(180s)
  tab = start_game(water: "Pool")

  // Five of ARMCHAIR's endings begin words. Only one case has more.
  build(tab, "MCHAIR")
  tab.click("Trim")
  if each(false, true) {
    for _ in 0..8 { catch_letters(tab, letters_in(tab).last_bytes(1)) }
    expect advice_in(tab).ends_with("Let a stone go, or trim less.")
  }

  in_each_window(tab, (_, _) => expect_clear_guidance(tab))
}

test "the advice about a word that's too long isn't cut off" {
  set_time_limit(180s)
  tab = start_game(water: "Pool")
  catch_letters(tab, "RANGEM")
  expect advice_in(tab).contains("ten letters at most")
  in_each_window(tab, (_, _) => expect_clear_guidance(tab))
}

test "the warning about a light hint fits, with the endings or with other advice" {
  set_time_limit(180s)
  tab = start_game(water: "Pool")
  build(tab, "Y")
  tab.click("Hint")
  if each(false, true) {
    for _ in 0..8 { catch_letters(tab, letters_in(tab).last_bytes(1)) }
    expect advice_in(tab).contains("Let a stone go, or trim less.")
  }

  expect advice_in(tab).contains("too light")
  in_each_window(tab, (_, _) => expect_clear_guidance(tab))
}

test "Begin shows in every window, and leaves the waters clear on a phone" {
  set_time_limit(120s)
  tab = open_title()

  // A best score makes the title taller.
  if each(false, true) {
    choose(tab, "Brook")
    build(tab, "F")
    tab.click("Bind it anyway")
    wait(3s)
    tab.click("Change water")
  }

  in_each_window(tab, (width, height) => {
    begin = tab.bounding_box("Begin")
    expect 0.0 <= begin.y and begin.y + begin.height <= F64(height)
    if width >= 568 or height >= 568 { expect not begin.overlaps(tab.bounding_box(css(".waters"))) }
  })
}

test "the gem and par are in sight and cover no gravel, even with the warning about saving" {
  set_time_limit(180s)
  tab = start_game(water: "Daily")
  is_saving = each(true, false)
  tab.set_storage_full(not is_saving)
  build(tab, "ECROW")
  in_each_window(tab, (width, height) => {
    stage = stage_of(tab)
    top = stage.highest_lane() - stage.bob_height() - stage.gravel_radius()
    panels = tab.bounding_boxes(css("header .panel"))
    expect panels.size == (if is_saving { 6 } else { 7 })
    expect not tab.overflows_horizontally(css("header, header .panel"))
    for i, panel in panels {
      expect 0.0 <= panel.y and panel.y + panel.height <= min(top, F64(height))
      expect not panels[..i].any(other => other.overlaps(panel))
    }

    expect stage.gravel_radius() >= 8.9

    // Only a window that's both narrow and short has to be scrolled to reach the buttons.
    bind = tab.bounding_box("Bind")
    if is_saving and (width >= 568 or height >= 568) { expect bind.y + bind.height <= F64(height) }
  })
}

test "advice about the gem and a flood at once isn't cut off" {
  set_time_limit(180s)
  tab = start_game(water: "Daily")
  for letters in ["E", "NT", "S", "AR", "EA"] { build(tab, letters) }
  catch_letters(tab, "TEN")
  expect advice_in(tab).ends_with("will be swept away. The gem makes it score double.")
  in_each_window(tab, (_, _) => expect_clear_guidance(tab))
}

test "the longest advice still fits when it also names the letter that's awaited" {
  set_time_limit(180s)
  tab = start_game(water: "Daily")
  if each(true, false) {
    build(tab, "Y")
    tab.click("Hint")
    type_letters(tab, "ZMMMMMMM")
    expect advice_in(tab).ends_with("too light: it weighs 5, and 6 is needed. Waiting for a Z.")
  } else {
    for letters in ["E", "NT", "S", "AR", "EA"] { build(tab, letters) }
    fish_out(tab, "T")
    enter_letters(tab, "TEN")
    expect advice_in(tab).contains("swept away. The gem makes it score double. Waiting for a T, to")
  }

  advice = advice_in(tab)
  in_each_window(tab, (_, _) => expect_clear_guidance(tab))
  expect advice_in(tab) == advice
}

test "the title's button shows in every window, however the daily stands" {
  set_time_limit(180s)
  tab = start_game()
  build(tab, "E")
  give_up(tab)
  choose(tab, "Daily")
  build(tab, "ECROW")
  button = each("Continue", "See results")
  if button == "See results" { give_up(tab) }
  tab.reload()
  in_each_window(tab, (width, height) => {
    box = tab.bounding_box(button)
    expect 0.0 <= box.y and box.y + box.height <= F64(height)
    expect not tab.overflows_horizontally(css(".title"))
    if width >= 568 or height >= 568 { expect not box.overlaps(tab.bounding_box(css(".waters"))) }
  })
}

test "on a small phone, every row and button of the daily's results can be reached" {
  set_time_limit(300s)
  tab = start_game(water: "Daily")
  build_par(tab)
  tab.resize(320, 568)
  wait(6s)
  expect not tab.overflows_horizontally(css("dialog, .results, .results div"))
  frame = tab.bounding_box(css("dialog"))
  expect 0.0 <= frame.y and frame.y + frame.height <= 568.0

  wanted = css(".results :is(h2, button, tbody tr, .par li)")
  var seen = Set<Int>()
  tab.scroll_by(css("dialog"), 0.0, -2000.0)
  for _ in 0..8 {
    for i, box in tab.bounding_boxes(wanted) {
      is_across = frame.x <= box.x and box.x + box.width <= frame.x + frame.width
      if is_across and frame.y <= box.y and box.y + box.height <= frame.y + frame.height {
        seen.add(i)
      }
    }

    tab.scroll_by(css("dialog"), 0.0, 150.0)
  }

  expect seen.size == 1 + 2 + 9 + 10
  tab.scroll_by(css("dialog"), 0.0, -2000.0)
  tab.click("Copy the story")
  tab.click("Back to the title")
  expect tab.is_visible("See results")
}
