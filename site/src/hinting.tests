// A hint is heavy enough for the next flood, or else says that it isn't.
import test_tabs { BrowserTab, css, wait }
import ./player { advice_in, build, catch_letters, follow_hint, start_game }
import ./rules/mineral { weight_of }

with test_tabs

fn hinted_word(tab: BrowserTab) -> Text { advice_in(tab).trim_prefix("Try ").cut('.').0 }

// Each reload deals a different game.
fn start_torrent(reloads: Int) -> BrowserTab {
  tab = start_game(water: "Torrent")
  for _ in 0..reloads {
    tab.reload()
    tab.click(css("label", showing: "Torrent"))
    tab.click("Begin")
  }

  tab
}

test "after a flood, a hint is heavy enough for the next, and its letters come" {
  set_time_limit(120s)
  tab = start_torrent(each(0..4))
  wait(31s)
  expect tab.is_visible("Weighs 5, needs 7")
  word = follow_hint(tab)
  expect weight_of(word) >= 7
  expect advice_in(tab).starts_with("Catch stones to turn {word} into")
  expect tab.texts(css(".score")) == ["0 points"]
}

test "floods leave a hint as it is, and asking again changes it only if it's become too light" {
  set_time_limit(120s)
  tab = start_torrent(each(0..4))
  tab.click("Hint")
  first = hinted_word(tab)
  weight = weight_of(first)
  wait(65s)
  expect hinted_word(tab) == first
  expect advice_in(tab).contains("too light: it weighs {weight}, and 8 is needed.") == (weight < 8)
  tab.click("Hint")
  expect weight_of(hinted_word(tab)) >= 8 and not advice_in(tab).contains("too light")
  expect (hinted_word(tab) == first) == (weight >= 8)
}

test "the only word that follows SCARY is hinted, with a warning that it's too light" {
  tab = start_game(water: "Pool")
  build(tab, "Y")
  tab.click("Hint")
  expect advice_in(tab)
    == "Try RYE. It's too light: it weighs 5, and 6 is needed. Catch the glowing E next."
  catch_letters(tab, "E")
  expect advice_in(tab).starts_with("RYE is too light: it weighs 5, and 6 is needed.")
  tab.press("enter")
  expect tab.name_of(css(".anchors")) == "2 anchors" and tab.count(css("dialog")) == 0
}
