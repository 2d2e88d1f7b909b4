// A key that's held down repeats, and only a few keys should do more for that.
import test_tabs { BrowserTab }
import ./player { advice_in, catch_letters, start_game }

with test_tabs

fn hold(tab: BrowserTab, key: Str, repeats: Int) {
  tab.key_down(key)
  for _ in 0..repeats { tab.key_repeat(key) }
  tab.key_up(key)
}

test "holding Escape pauses the game, and leaves it paused" {
  tab = start_game()
  hold(tab, "escape", 1)
  expect tab.is_visible("Resume")
}

test "holding Enter on Resume doesn't bind the word" {
  tab = start_game()
  catch_letters(tab, "E")
  tab.press("escape")
  hold(tab, "enter", 1)
  expect advice_in(tab).starts_with("SCARE weighs")
}
