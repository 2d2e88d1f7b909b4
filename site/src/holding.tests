// A key that's held down repeats, and only a few keys should do more for that.
import test_tabs { BrowserTab, css, wait }
import ./player { advice_in, catch_letters, start_game }

with test_tabs

fn hold(tab: BrowserTab, key: Str, repeats: Int) {
  tab.key_down(key)
  for _ in 0..repeats { tab.key_repeat(key) }
  tab.key_up(key)
}

test "holding Escape pauses the game, and leaves it paused" {
  tab = start_game()
  hold(tab, "escape", 1)
  expect tab.is_visible("Resume")
}

test "holding Enter on Resume doesn't bind the word" {
  tab = start_game()
  catch_letters(tab, "E")
  tab.press("escape")
  hold(tab, "enter", 1)
  expect advice_in(tab).starts_with("SCARE weighs")
}

type Moment = building | on_trim | paused | on_give_up | giving_up | dead_end | asked | ending

fn play_to(moment: Moment) -> BrowserTab {
  tab = start_game(water: "Pool")
  catch_letters(tab, if moment is :dead_end | :asked | :ending { "F" } else { "E" })
  match moment {
    :building | :dead_end => {}
    :on_trim => tab.focus("Trim")
    :paused => tab.press("escape")
    :on_give_up => {
      tab.press("escape")
      tab.focus("Give up")
    }
    :giving_up => {
      tab.press("escape")
      tab.click("Give up")
    }
    :asked => tab.press("enter")
    :ending => {
      tab.press("enter")
      tab.click("Bind it anyway")
    }
  }

  tab
}

// Presses a key, and returns what shows after each of the next four seconds.
fn watch(moment: Moment, key: Str, is_held: Bool) -> List<List<Text>> {
  tab = play_to(moment)
  tab.set_frame_rate(1)
  if is_held { tab.key_down(key) } else { tab.press(key) }
  var seen = List<List<Text>>()
  for _ in 0..4 {
    wait(1s)
    if is_held { tab.key_repeat(key) }
    seen.push(tab.texts(css("h1, dialog h2, .score, footer [role=status]")))
  }

  tab.close()
  seen
}

test "holding Enter, Escape or a letter does what one press does, wherever the player is" {
  set_time_limit(120s)
  moment = Moment.all[each(0..Moment.all.size)]
  key = each("enter", "escape", "s")
  expect watch(moment, key, true) == watch(moment, key, false)
}

test "holding Backspace or an arrow goes on letting go or trimming" {
  tab = start_game()
  catch_letters(tab, "EM")
  hold(tab, "backspace", 1)
  hold(tab, "right", 1)
  expect tab.is_disabled("Let go") and tab.is_disabled("Trim")
  hold(tab, "left", 1)
  expect tab.is_disabled("Untrim")
}
