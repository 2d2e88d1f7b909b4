// Each date has its own daily, and the streak counts them. The clock starts at 09:00 UTC on 1 March
// 2027.
import json
import test_tabs { BrowserTab, css, open_blank_tab, wait }
import time { Date }
import ./player {
  advice_in, build, build_par, choose, daily_key, give_up, offer_in, open_title, score_in,
  start_game,
}
import ./rules/day { par_of }
import ./rules/progress { Progress, no_progress }
import ./words/english { built_in_words }

with test_tabs

const all_words = built_in_words()

fn march(day: Int) -> Date {
  Date { year: 2027, month: 3, day: 1 }.plus_days(day - 1) else panic("there's no such date")
}

// A hidden tab paints nothing, so days pass at once. A game is paused afterward.
fn wait_until(tab: BrowserTab, day: Int, time: Duration = 5h) {
  tab.hide()
  wait(march(day).start_of_day() + time - Clock.now())
  tab.show()
}

// A test's clock can't go back, but the date does for a device that moves west.
fn open_in(zone: Str) -> BrowserTab {
  tab = open_blank_tab()
  tab.set_time_zone(zone)
  tab.visit("/")
  tab.resize(390, 700)
  tab.set_frame_rate(4)
  tab
}

fn hatched(date: Date) -> Text {
  json.encode(Progress { ..no_progress, bindings: par_of(all_words, date).bindings })
}

fn save_hatched(tab: BrowserTab, date: Date) {
  tab.store(:local, daily_key(date: "{date}"), hatched(date), is_heard: false)
}

fn streak_in(tab: BrowserTab) -> Text { tab.texts(css(".streak")).join("") }

test "a game that's on screen at midnight counts for its own date, and the streak goes on" {
  set_time_limit(300s)
  tab = open_title()
  wait_until(tab, 1, time: 23h + 58m)
  choose(tab, "Daily")
  build(tab, "E")
  wait_until(tab, 2, time: 10m)
  tab.click("Resume")
  build(tab, "CROW")
  build_par(tab, done: 1)
  wait(6s)
  expect tab.has_text(css(".standing"), "Par is 880. Your streak is 1 day.")
  tab.click("Copy the story")
  expect (tab.copied() else "").starts_with("The Caddis Case (Daily 2027-03-01, ")
  tab.click("Back to the title")
  expect offer_in(tab) == "2 March: DELTA, gem T | Streak: 1"

  tab.click("Begin")
  par = par_of(all_words, march(2))
  for i in 1..par.life.cases.size {
    for _ in 0..par.life.cases[i].shed { tab.press("right") }
    build(tab, par.life.cases[i].added_to(par.life.cases[i - 1].word))
  }

  wait(6s)
  expect tab.has_text(css(".standing"), "Par is {par.score()}. Your streak is 2 days.")
  tab.click("Back to the title")
  expect offer_in(tab).ends_with("{par.score()} points, par {par.score()} | Streak: 2")

  set_back = open_in("Pacific/Honolulu")
  expect offer_in(set_back) == "1 March: SCAR, gem E | 889 points, par 880 | Streak: 1"
  expect set_back.is_visible("See results")
  set_back.close()

  // The whole browser has moved, and by noon in UTC it's 3 March there too.
  wait_until(tab, 3, time: 12h)
  expect streak_in(tab) == "Streak: 2"
  tab.click("Begin")
  give_up(tab)
  expect tab.has_text(css(".standing"), "Your streak is 0 days.")
  tab.click("Back to the title")
  expect streak_in(tab) == "Streak: 0"
}

test "a day that's missed, unfinished, lost or damaged ends the streak" {
  tab = open_title()
  for day in [1, 2] { save_hatched(tab, march(day)) }
  wait_until(tab, 3)
  expect streak_in(tab) == "Streak: 2"
  way = each("missed", "unfinished", "lost", "damaged")
  if way is "unfinished" | "lost" {
    choose(tab, "Daily")
    tab.click("Hint")
    if way == "lost" { give_up(tab) }
    tab.reload()
    expect streak_in(tab) == if way == "lost" { "Streak: 0" } else { "Streak: 2" }
  }

  // This would hatch, but doesn't begin from 3 March's word.
  if way == "damaged" {
    tab.store(:local, daily_key(date: "2027-03-03"), hatched(march(2)))
  }

  wait_until(tab, 4)
  expect streak_in(tab) == "Streak: 0"
  save_hatched(tab, march(4))
  tab.reload()
  expect streak_in(tab) == "Streak: 1"
}

test "a streak runs on through months and years" {
  set_time_limit(120s)
  tab = open_title()
  for day in -69..=0 { save_hatched(tab, march(day)) }
  tab.reload()
  expect streak_in(tab) == "Streak: 70"
}

const leaving_question = "Leave this game for good?"

// Binds SCARE in the last minute of 1 March, and pauses.
fn pause_at_midnight() -> BrowserTab {
  tab = open_title()
  wait_until(tab, 1, time: 23h + 59m)
  choose(tab, "Daily")
  build(tab, "E")
  tab.press("escape")
  tab
}

test "Leave for now asks once midnight has passed, and the game that's kept counts for its date" {
  set_time_limit(300s)
  tab = pause_at_midnight()

  // A wait drops the part of a millisecond, so this comes to the first one of the day.
  wait_until(tab, 2, time: 1ms)
  for key in ["enter", "escape"] {
    tab.click("Leave for now")
    expect tab.is_visible(leaving_question)
    expect tab.has_text(css("dialog.confirm"), "you can't come back to this game")
    expect tab.has_text(css("dialog.confirm"), "can't be continued")
    tab.press(key)
    expect tab.texts(css("dialog h2")) == ["Paused"] and score_in(tab) == "48 points"
    expect advice_in(tab).contains("turn SCARE into")
    wait(1s)
  }

  tab.click("Resume")
  build(tab, "CROW")
  build_par(tab, done: 1)
  wait(6s)
  expect tab.has_text(css(".standing"), "Par is 880. Your streak is 1 day.")
}

test "Leave for now doesn't ask until the daily's own date is over" {
  set_time_limit(120s)
  tab = pause_at_midnight()
  wait_until(tab, 1, time: 24h - 1s)
  tab.click("Leave for now")
  expect offer_in(tab).starts_with("1 March: SCAR, gem E | Continue from 48 points")
}

test "neither a double click nor a held Enter on Leave for now gives up yesterday's game" {
  set_time_limit(120s)
  tab = pause_at_midnight()
  wait_until(tab, 2)
  (width, height) = each((320, 568), (390, 700), (568, 320), (1280, 800))
  tab.resize(width, height)
  if each(true, false) {
    tab.double_click("Leave for now")
  } else {
    tab.focus("Leave for now")
    tab.key_down("enter")
    for _ in 0..3 { tab.key_repeat("enter") }
    tab.key_up("enter")
  }

  expect tab.is_visible(leaving_question) and score_in(tab) == "48 points"
}

test "the question about leaving goes away when another tab plays on" {
  set_time_limit(120s)
  (first, second) = (start_game(water: "Daily"), start_game(water: "Daily"))
  first.hide()
  wait_until(second, 2)
  second.click("Leave for now")
  expect second.is_visible(leaving_question)
  first.show()
  first.click("Resume")
  build(first, "E")
  expect second.texts(css("dialog h2")) == ["Paused"] and score_in(second) == "48 points"
}

test "a game that's left is there again when its date is" {
  tab = start_game(water: "Daily")
  build(tab, "E")
  wait_until(tab, 2)
  tab.click("Leave for now")
  tab.click("Leave for good")
  expect offer_in(tab) == "2 March: DELTA, gem T | Streak: 0"
  tab.click("Begin")
  expect advice_in(tab).contains("turn DELTA into") and tab.texts(css(".daily span"))[0] == "Gem T"
  give_up(tab)
  set_back = open_in("Pacific/Honolulu")
  set_back.click("Continue")
  expect score_in(set_back) == "48 points"
}

test "a title that's in sight at midnight turns to the new day" {
  tab = open_title()
  wait_until(tab, 1, time: 24h - 2s)
  expect offer_in(tab).starts_with("1 March")
  wait(3500ms)
  expect offer_in(tab).starts_with("2 March")
}

test "at one moment, Honolulu and Auckland each get their own date's game" {
  wait(11h)
  for (zone, offer, word) in [
    ("Pacific/Honolulu", "1 March: SCAR, gem E", "SCAR"),
    ("Pacific/Auckland", "2 March: DELTA, gem T", "DELTA"),
  ] {
    tab = open_in(zone)
    expect offer_in(tab).starts_with(offer)
    choose(tab, "Daily")
    expect advice_in(tab).contains("turn {word} into")
  }
}
