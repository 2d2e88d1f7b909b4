// Tabs share a daily, and one that's behind can take nothing back.
import json
import random { Rng }
import test_tabs { BrowserTab, css, role, wait }
import ./player {
  advice_in, build, catch_hinted_letters, catch_letters, choose, daily_key, give_up, miss_scare,
  offer_in, open_title, score_in, start_game,
}
import ./rules/course { Course }
import ./rules/progress { Progress, no_progress }
import ./words/english { built_in_words }

with test_tabs

const scar = Course(built_in_words(), "SCAR", :pool, gem: 'E')

test "a tab that's behind binds nothing, and the day ends in both" {
  set_time_limit(180s)
  (first, second) = (start_game(water: "Daily"), start_game(water: "Daily"))
  catch_letters(second, "M")
  expect advice_in(second).starts_with("ARM weighs")

  // Going to another tab pauses this one, but a second window may go on.
  is_hidden = each(true, false)
  if is_hidden { second.hide() }
  build(first, "E")
  if is_hidden { second.show() }
  second.press("enter")
  for tab in [first, second] {
    expect advice_in(tab).contains("SCARE") and score_in(tab) == "48 points"
    expect tab.is_disabled("Let go")
  }

  if is_hidden { second.press("escape") }
  for letters in ["NT", "S", "AR", "EA"] { build(first, letters) }
  first.click("Trim")
  build(first, "L")
  first.click("Bind it anyway")
  first.reload()
  expect offer_in(first).contains("| 112 points, par 880")
  first.click("See results")
  for tab in [first, second] {
    expect tab.texts(css("dialog h2")) == ["Swept away"]
      and tab.texts(css(".total")) == ["112 points"]
  }
}

test "a tab that hasn't heard of another's binding catches up in place of binding or hinting" {
  (letter, button) = each(("M", "Bind"), ("M", "Hint"), ("F", "Bind"), ("F", "Bind it anyway"))
  tab = start_game(water: "Daily")
  catch_letters(tab, letter)
  if button == "Bind it anyway" { tab.click("Bind") }
  saved = miss_scare(tab)
  tab.click(button)
  expect advice_in(tab) == "Caught up with another tab. The case is SCARE."
  expect score_in(tab) == "48 points" and tab.stored(:local, daily_key()) == saved
  expect tab.count(css("dialog")) == 0
}

test "giving up in a tab that hasn't heard of another's binding keeps that binding" {
  tab = start_game(water: "Daily")
  _ = miss_scare(tab)
  give_up(tab)
  tab.reload()
  expect offer_in(tab).contains("| 48 points, par 880")
}

test "a question goes away when another tab plays on" {
  (first, second) = (start_game(water: "Daily"), start_game(water: "Daily"))
  if each(true, false) {
    build(second, "F")
  } else {
    second.press("escape")
    second.click("Give up")
  }

  expect second.count(css("dialog.confirm")) == 1
  build(first, "E")
  expect second.count(css("dialog.confirm")) == 0 and score_in(second) == "48 points"
}

test "a hint in one tab stands in the other" {
  (first, second) = (start_game(water: "Daily"), start_game(water: "Daily"))
  first.click("Hint")
  wait(4s)
  expect advice_in(second) == advice_in(first) and advice_in(second).starts_with("Try ")
  for _ in 0..2 { second.press("left") }
  build(second, "E")
  expect score_in(first) == "0 points" and advice_in(first).ends_with("The case is SCARE.")
}

test "the title follows another tab's daily, and a game in the brook is left alone" {
  (title, brook, daily) = (open_title(), start_game(), start_game(water: "Daily"))
  catch_letters(brook, "E")
  build(daily, "E")
  expect offer_in(title).contains("| Continue from 48 points")
  give_up(daily)
  expect advice_in(brook).starts_with("SCARE weighs 6 and scores 24.")
  choose(title, "Daily", button: "See results")
  expect title.is_visible(role(:heading, "Gave up"))
}

fn saved_progress(tab: BrowserTab) -> Progress {
  json.decode<Progress>(tab.stored(:local, daily_key()) else return no_progress)
}

fn act_at_random(tab: BrowserTab, edit rng: Rng) {
  if tab.count(css(".title")) > 0 {
    // The button's name depends on how the daily stands.
    tab.click(css("label", showing: "Daily"))
    return tab.click(css("form button"))
  }

  if tab.count(css("dialog")) > 0 { return tab.reload() }
  match rng.below(8) {
    0 => tab.reload()
    1 => tab.press("?")
    2 => {
      tab.press("escape")
      if tab.count(css("dialog")) > 0 { tab.click("Leave for now") }
    }
    else => {
      tab.press("?")
      catch_hinted_letters(tab)
      if rng.below(3) > 0 { tab.press("enter") }
    }
  }
}

test "however three tabs take turns, what's saved only moves on" {
  set_time_limit(300s)
  var rng = random.new(each(1, 2)), before = no_progress
  tabs = [open_title(), open_title(), open_title()]
  for _ in 0..25 {
    tab = tabs[rng.below(tabs.size)]
    act_at_random(tab, edit rng)
    after = saved_progress(tab)
    expect before.leads_to(after, before.replay(scar) else panic("a real game was dropped"))
    expect after.bindings.all(binding => binding.is_hinted)
    before = after
  }

  expect before.bindings.size >= 3
}
