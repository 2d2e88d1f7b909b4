// Nothing that a player needs may be covered or cut off, whatever the size of the window.
import test_tabs { BrowserTab, css }
import ./player { build, start_game }
import ./reading { stage_of }

with test_tabs

// These are common sizes, and both sides of each size at which the styles change.
const widths = [320, 360, 390, 439, 440, 500, 501, 568, 620, 621, 800, 1280]
const heights = [320, 360, 454, 480, 481, 520, 568, 700, 740, 741, 800]

fn in_each_window(tab: BrowserTab, check: fn(Int, Int)) {
  for width in widths {
    for height in heights {
      tab.resize(width, height)
      check(width, height)
    }
  }
}

test "the gauges don't cover the highest stones" {
  set_time_limit(120s)
  tab = start_game(water: "Pool")
  in_each_window(tab, (_, _) => {
    stage = stage_of(tab)
    top = stage.highest_lane() - stage.bob_height() - stage.gravel_radius()
    panels = tab.bounding_boxes(css("header .panel"))
    expect panels.size == 5 and panels.all(panel => panel.y + panel.height <= top)
    expect not tab.overflows_horizontally(css("header"))

    // Nor do they squeeze the stones until they can't be read.
    expect stage.gravel_radius() >= 8.9
  })
}

test "the advice about a long case isn't cut off on a small phone" {
  tab = start_game(water: "Pool")
  build(tab, "MCHAIR")
  tab.click("Trim")
  tab.resize(320, 568)
  canvas = tab.bounding_box(css("canvas"))
  expect not tab.bounding_box(css("footer [role=status]")).overlaps(canvas)
}
