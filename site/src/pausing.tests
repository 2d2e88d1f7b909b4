import test_tabs { BrowserTab, css, open_tab, wait }
import ./player { advice_in, catch_letters, start_game }

with test_tabs

test "nothing happens behind the title" {
  tab = open_tab("/")
  tab.set_frame_rate(4)
  tab.press("e")
  wait(5s)
  tab.press("enter")
  expect tab.is_visible("Flood in 60 s") and tab.is_disabled("Let go")
}

test "a pause holds the flood, the stream and the loose stones" {
  set_time_limit(120s)
  tab = start_game()
  catch_letters(tab, "E")
  way = each("key", "button", "other tab")
  match way {
    "key" => tab.press("escape")
    "button" => tab.click("Pause and help")
    else => {
      tab.hide()
      wait(5m)
      tab.show()
    }
  }

  letters = tab.attribute(css("canvas"), "aria-label")
  tab.press("backspace")
  wait(5s)
  tab.click("Resume")
  expect tab.is_visible("Flood in 60 s") and tab.attribute(css("canvas"), "aria-label") == letters
  tab.press("enter")
  wait(2s)
  expect tab.is_visible("Flood in 58 s") and advice_in(tab).contains("turn SCARE into")
}

test "pausing again and again doesn't hold off the flood" {
  set_time_limit(120s)
  tab = start_game()
  tab.set_frame_rate(10)
  wait(1500ms)
  for _ in 0..10 {
    wait(200ms)
    tab.press("escape")
    tab.click("Resume")
  }

  expect tab.is_visible("Flood in 57 s")
}

type Interruption = pause | other_tab | question

fn interrupt(tab: BrowserTab, way: Interruption) {
  match way {
    :pause => tab.press("escape")
    :other_tab => {
      tab.hide()
      wait(1m)
      tab.show()
    }
    :question => tab.press("enter")
  }

  wait(300ms)
  tab.click(if way == :question { "Keep building" } else { "Resume" })
}

test "the flood comes nearer by just the time that's played, however that's broken up" {
  set_time_limit(120s)
  way = each(Interruption.pause, :other_tab, :question)
  tab = start_game()
  tab.set_frame_rate(10)
  catch_letters(tab, "F")
  wait(500ms)

  // After the half second above, each of these adds up to two seconds.
  for round, spans in [[1, 2, 2, 4, 7, 4], [2, 2, 4, 4, 4, 4]] {
    for tenths in spans {
      interrupt(tab, way)
      wait(100ms * tenths)
    }

    expect tab.texts(css(".flood h2")) == ["Flood in {58 - 2 * round} s"]
  }
}
