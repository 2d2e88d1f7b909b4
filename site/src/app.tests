import test_tabs { css, open_tab, wait }
import ./player { start_game }
import ./reading { read_stream, touch }

with test_tabs

test "the stream fills the window, and is painted again when that's resized" {
  tab = open_tab("/")
  for (width, height) in [(1280, 800), (390, 700)] {
    tab.resize(width, height)
    wait(100ms)
    water = tab.color_at(css("canvas"), F64(width) - 2.0, 150.0)
    expect water.a == 255 and water.g > water.r + 40
    expect not tab.overflows_horizontally(css("html"))
  }
}

test "muting lasts through a reload" {
  tab = start_game()
  tab.click("Mute")
  tab.reload()
  tab.click("Begin")
  tab.click("Unmute")
  expect tab.is_visible("Mute")
}

test "a stone in the highest lane can be touched on a small phone" {
  tab = start_game(water: "Pool")
  tab.resize(375, 500)
  wait(500ms)

  // The touch fails the test if it lands on anything but the canvas.
  for stone in read_stream(tab, left: 280.0) { touch(tab, stone.at) }
  expect tab.is_enabled("Let go")
}
