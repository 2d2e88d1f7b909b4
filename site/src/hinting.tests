// A hint is heavy enough for the next flood, or else says that it isn't.
import json
import test_tabs { BrowserTab, css, wait }
import ./player {
  advice_in, build, catch_letters, choose, daily_key, follow_hint, hinted_word, open_title,
  score_in, start_game,
}
import ./rules/course { Course }
import ./rules/joining { Move }
import ./rules/mineral { weight_of }
import ./rules/playing { course_through }
import ./rules/progress { Progress }
import ./words/english { built_in_words }

with test_tabs

const scar = Course(built_in_words(), "SCAR", :pool, gem: 'E')

const to_beckoning =
  "AREAS EASELS ELSE SETUPS UPSIDE DEFINE INERT INERTIA TIARAS ASCRIBE BECKON BECKONING"

const hatching_hint = "Try ESSENTIALS. Catch the glowing E next."

// Each reload deals a different game.
fn start_torrent(reloads: Int) -> BrowserTab {
  tab = start_game(water: "Torrent")
  for _ in 0..reloads {
    tab.reload()
    choose(tab, "Torrent")
  }

  tab
}

test "after a flood, a hint is heavy enough for the next, and its letters come" {
  set_time_limit(120s)
  tab = start_torrent(each(0..4))
  wait(31s)
  expect tab.is_visible("Weighs 5, needs 7")
  word = follow_hint(tab)
  expect weight_of(word) >= 7
  expect advice_in(tab).starts_with("Catch stones to turn {word} into")
  expect score_in(tab) == "0 points"
}

test "floods leave a hint as it is, and asking again changes it only if it's become too light" {
  set_time_limit(120s)
  tab = start_torrent(each(0..4))
  tab.click("Hint")
  first = hinted_word(tab)
  weight = weight_of(first)
  wait(65s)
  expect hinted_word(tab) == first
  expect advice_in(tab).contains("too light: it weighs {weight}, and 8 is needed.") == (weight < 8)
  tab.click("Hint")
  expect weight_of(hinted_word(tab)) >= 8 and not advice_in(tab).contains("too light")
  expect (hinted_word(tab) == first) == (weight >= 8)
}

test "the only word that follows SCARY is hinted, with a warning that it's too light" {
  tab = start_game(water: "Pool")
  build(tab, "Y")
  tab.click("Hint")
  expect advice_in(tab)
    == "Try RYE. It's too light: it weighs 5, and 6 is needed. Catch the glowing E next."
  catch_letters(tab, "E")
  expect advice_in(tab).starts_with("RYE is too light: it weighs 5, and 6 is needed.")
  tab.press("enter")
  expect tab.name_of(css(".anchors")) == "2 anchors" and tab.count(css("dialog")) == 0
}

fn continue_daily(words: Str, hint: Move? = none) -> BrowserTab {
  tab = open_title()
  saved = Progress { bindings: course_through(scar, words).bindings, hint, has_given_up: false }
  tab.store(:local, daily_key(), json.encode(saved))
  tab.reload()
  tab.click("Continue")
  tab
}

test "a hint names a light word that hatches the larva, and not a heavier one that loses" {
  set_time_limit(120s)
  tab = continue_daily(to_beckoning)
  build(tab, "RESS")
  expect score_in(tab) == "434 points" and tab.name_of(css(".anchors")) == "1 anchor"
  expect tab.is_visible("7 stones to hatching")
  expect tab.texts(css(".flood")) == ["Flood in 1 case Weighs 8, needs 12"]
  for _ in 0..2 {
    tab.click("Hint")
    expect advice_in(tab) == hatching_hint
  }

  tab.reload()
  tab.click("Continue")
  expect advice_in(tab) == hatching_hint and follow_hint(tab) == "ESSENTIALS"
  expect tab.count(css("dialog")) == 0
  wait(6s)
  expect tab.texts(css(".total")) == ["484 points, with 50 for anchors"]
}

// An earlier version of the game saved hints like this one.
fn continue_with_light_hint() -> BrowserTab {
  tab = continue_daily("{to_beckoning} INGRESS", hint: Move { shed: 4, word: "ESSAYISTS" })
  expect advice_in(tab).starts_with("Try ESSAYISTS. It's too light")
  tab
}

test "asking again changes a saved light hint to one that hatches, even if that can't be saved" {
  set_time_limit(120s)
  tab = continue_with_light_hint()
  tab.set_storage_full(each(false, true))
  tab.click("Hint")
  expect advice_in(tab) == hatching_hint
  tab.press("escape")
  tab.click("Leave for now")
  tab.click("Continue")
  expect advice_in(tab) == hatching_hint and follow_hint(tab) == "ESSENTIALS"
  expect score_in(tab) == "484 points"
}

test "a tab with a light hint takes up another's that hatches" {
  set_time_limit(120s)
  (first, second) = (continue_with_light_hint(), open_title())
  second.click("Continue")
  second.click("Hint")
  wait(4s)
  expect advice_in(first) == hatching_hint and advice_in(second) == hatching_hint
}
