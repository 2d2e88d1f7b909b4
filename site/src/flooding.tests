import test_tabs { BrowserTab, css, wait }
import ./player { advice_in, build, catch_letters, score_in, start_game }

with test_tabs

fn gauge(tab: BrowserTab, name: Str) -> Text { tab.texts(css(".{name}")).join("") }

test "the gauges follow the case as it's rebuilt" {
  tab = start_game()
  expect gauge(tab, "growth") == "First instar 48 stones to hatching"
  expect gauge(tab, "flood") == "Flood in 60 s Weighs 5, needs 6"
  build(tab, "E")
  expect score_in(tab) == "24 points" and gauge(tab, "flood p") == "Weighs 6, needs 6"

  // RENT weighs 4 and keeps 2.
  build(tab, "NT")
  expect score_in(tab) == "32 points"
  expect gauge(tab, "growth") == "Second instar 45 stones to hatching"
  expect tab.is_visible("The larva has molted. Its cases now need 4 letters.")
}

test "a word that the larva has outgrown can't be bound" {
  tab = start_game()
  build(tab, "TON")
  catch_letters(tab, "E")
  tab.click("Trim")

  // They're ONENESS, ONEROUS, ONES and ONESELF.
  expect tab.is_disabled("Bind") and advice_in(tab).starts_with("ONE… begins 4 words")
}

test "a heavy case holds, and a light one loses an anchor" {
  set_time_limit(120s)
  tab = start_game()
  build(tab, "E")
  expect tab.count(css(".too-light")) == 0
  wait(61s)
  expect tab.is_visible("The case held against the flood.")
  expect tab.name_of(css(".anchors")) == "3 anchors" and tab.count(css(".too-light")) == 1
  wait(60s)
  expect tab.is_visible("Too light! The flood tore an anchor loose.")
  expect tab.name_of(css(".anchors")) == "2 anchors" and tab.count(css(".lost")) == 1
  expect gauge(tab, "flood") == "Flood in 59 s Weighs 6, needs 8"
}

test "news gives way to the advice at the player's next step, or after a few seconds" {
  tab = start_game(water: "Pool")
  build(tab, "E")
  build(tab, "NT")
  expect advice_in(tab)
    == "Too light! The flood tore an anchor loose. The larva has molted. Its cases now need 4 letters."
  if each(true, false) { tab.click("Trim") } else { wait(4s) }
  expect advice_in(tab) == "Catch stones to turn RENT into a word of 4+ letters."
}

test "the pool counts cases in place of seconds" {
  tab = start_game(water: "Pool")
  wait(3s)
  expect tab.is_visible("Flood in 2 cases")
  build(tab, "E")
  expect tab.is_visible("Flood in 1 case")
  catch_letters(tab, "A")
  expect advice_in(tab) == "AREA weighs 4. Binding it brings a flood that needs 6."
  tab.press("enter")
  expect tab.is_visible("Too light! The flood tore an anchor loose.")
}
