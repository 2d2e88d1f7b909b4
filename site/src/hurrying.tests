// Enter may come before a word's stones do, and then binds that word or nothing.
import test_tabs { BrowserTab, css, wait }
import ./player {
  advice_in, daily_key, enter_letters, fish_out, miss_scare, par_letters, score_in, start_game,
  start_without, type_letters, wait_for_stones,
}
import ./reading { read_stream, swelling_time, touch, touch_drifting_letter }

with test_tabs

test "an early Enter or Bind waits for the outlines, even through a pause, and binds the word" {
  set_time_limit(120s)
  tab = start_without("D")
  type_letters(tab, "ED")
  if each(true, false) { tab.press("enter") } else { tab.click("Bind") }
  tab.press("enter")
  tab.press("escape")
  wait(5s)
  tab.click("Resume")
  expect advice_in(tab) == "SCARED weighs 8 and scores 32. Waiting for a D, to bind SCARED."
  expect score_in(tab) == "0 points"
  wait_for_stones(tab)
  expect score_in(tab) == "32 points" and advice_in(tab).contains("turn SCARED into")

  // That Enter is used up.
  type_letters(tab, "GE")
  wait_for_stones(tab)
  expect advice_in(tab).starts_with("EDGE weighs") and score_in(tab) == "32 points"
}

test "par's words, each typed at once and entered, score par" {
  set_time_limit(300s)
  tab = start_game(water: "Daily")
  for letters in par_letters {
    enter_letters(tab, letters)
    wait_for_stones(tab)
  }

  expect score_in(tab) == "880 points"
}

test "the player's next step calls off a waiting Enter" {
  set_time_limit(120s)
  tab = start_without("D")
  enter_letters(tab, "ED")
  (keys, opening) = each(
    ("right", "CARED weighs"),
    ("backspace", "SCARE weighs"),
    ("backspace d", "SCARED weighs"),
    ("s backspace", "SCARED weighs"),
    ("?", "Try "),
  )
  for key in keys.words() { tab.press(key) }
  wait_for_stones(tab)
  wait(1s)
  expect advice_in(tab).starts_with(opening) and score_in(tab) == "0 points"
}

test "tapping a stone calls off a waiting Enter, and leaves nothing to ask about" {
  set_time_limit(180s)
  tab = start_without("L")
  wait(swelling_time)
  fish_out(tab, "L")
  enter_letters(tab, "LET")
  expect advice_in(tab).ends_with("Waiting for an L, to bind SCARLET.")
  touch_drifting_letter(tab, "E")
  expect advice_in(tab) == "SCARE weighs 6 and scores 24. Bind it, or keep catching."
  wait(30s)
  expect score_in(tab) == "0 points"
  tab.press("enter")
  expect score_in(tab) == "24 points" and tab.count(css("dialog")) == 0
}

test "a letter that's refused calls off a waiting Enter too" {
  set_time_limit(120s)
  tab = start_without("T")
  enter_letters(tab, "TICULATE")
  expect advice_in(tab).ends_with("to bind ARTICULATE.")
  type_letters(tab, "N")
  wait(2500ms)
  wait_for_stones(tab)
  expect advice_in(tab).starts_with("ARTICULATE") and score_in(tab) == "0 points"
}

test "an Enter that finds no word doesn't wait for one" {
  set_time_limit(120s)
  tab = start_without("L")
  enter_letters(tab, "LE")
  type_letters(tab, "T")
  wait_for_stones(tab)
  expect advice_in(tab).starts_with("SCARLET weighs") and score_in(tab) == "0 points"
}

test "a waiting Enter asks about a dead end when its stones have come, and just once" {
  set_time_limit(120s)
  tab = start_without("F")
  enter_letters(tab, "F")
  wait_for_stones(tab)
  expect tab.is_visible("Bind a dead end?")
  tab.click("Keep building")
  wait(2s)
  expect tab.count(css("dialog")) == 0 and advice_in(tab).starts_with("SCARF is a dead end.")
}

test "a waiting Enter binds nothing in a tab that has fallen behind" {
  set_time_limit(120s)
  tab = start_without("M", water: "Daily")
  enter_letters(tab, "M")
  saved = miss_scare(tab)
  wait_for_stones(tab)
  expect advice_in(tab) == "Caught up with another tab. The case is SCARE."
  expect tab.stored(:local, daily_key()) == saved and tab.is_disabled("Let go")
}

test "the next word, typed too soon, isn't run into the first without asking" {
  set_time_limit(120s)
  tab = start_without("V")

  // These are meant as CARVE and then CARVES.
  for key in each("v e enter s enter", "v e enter d backspace s enter").words() { tab.press(key) }
  wait_for_stones(tab)
  expect score_in(tab) == "0 points" and tab.is_visible("Bind SCARVES?")

  // Somebody who isn't looking can't get past the question with Enter.
  for _ in 0..2 { tab.press("enter") }
  expect score_in(tab) == "0 points" and tab.is_visible("Bind SCARVES?")
  tab.click("Keep building")
  tab.press("backspace")
  tab.press("enter")
  expect score_in(tab) == "24 points" and tab.count(css("dialog")) == 0
}

test "a letter that's typed behind a waiting Enter binds nothing, and the next Enter says why" {
  set_time_limit(120s)
  tab = start_without("V")
  enter_letters(tab, "VE")
  type_letters(tab, "S")
  wait_for_stones(tab)
  expect score_in(tab) == "0 points" and tab.count(css("dialog")) == 0
  expect advice_in(tab) == "SCARVES weighs 10 and scores 40. Bind it, or keep catching."
  tab.press("enter")
  expect tab.is_visible("Bind SCARVES?")
  expect tab.is_visible(
    "You typed on before your last word was bound, so two words may have run together."
  )
}

test "there's no question once the entered word has been bound, or a letter of it taken back" {
  set_time_limit(120s)
  tab = start_without("T")
  enter_letters(tab, "T")
  (key, letters, score) = each(("", "ON", "43 points"), ("backspace", "ED", "32 points"))
  if key.is_empty() { wait_for_stones(tab) } else { tab.press(key) }
  enter_letters(tab, letters)
  wait_for_stones(tab)
  expect score_in(tab) == score and tab.count(css("dialog")) == 0
}

fn is_asking_about_overflow(tab: BrowserTab) -> Bool {
  tab.is_visible("Bind ARTICULATE?") and tab.has_text(css("dialog"), "didn't fit")
}

test "words that are typed on behind a full mouth bind nothing without asking" {
  set_time_limit(120s)
  tab = start_without("T", water: "Daily")
  enter_letters(tab, "TICULATE")
  enter_letters(tab, "ST")
  wait_for_stones(tab)
  expect is_asking_about_overflow(tab)
  enter_letters(tab, "ARS")
  expect score_in(tab) == "0 points" and tab.name_of(css(".anchors")) == "3 anchors"
  expect tab.is_visible("Weighs 5, needs 6") and tab.count(css("dialog")) == 0

  tab.press("enter")
  tab.click("Bind it anyway")
  expect score_in(tab) == "44 points"
  for letters in ["ST", "ARS"] {
    enter_letters(tab, letters)
    wait(4s)
    wait_for_stones(tab)
    expect tab.count(css("dialog")) == 0
  }

  expect advice_in(tab).contains("turn STARS into")
  expect score_in(tab) == "78 points" and tab.name_of(css(".anchors")) == "3 anchors"
}

test "after a letter is refused, Bind asks until one of the eight is let go" {
  set_time_limit(120s)
  tab = start_without("T", water: "Daily")
  enter_letters(tab, "TICULATE")
  type_letters(tab, "S")
  expect advice_in(tab) == "The larva can't hold any more. Let a letter go."
  wait(2500ms)
  wait_for_stones(tab)
  expect score_in(tab) == "0 points" and tab.count(css("dialog")) == 0
  tab.press("enter")
  expect is_asking_about_overflow(tab)

  tab.click("Keep building")
  tab.press("backspace")
  enter_letters(tab, "E")
  wait_for_stones(tab)
  expect score_in(tab) == "44 points" and tab.count(css("dialog")) == 0
}

test "a tapped stone that a full mouth refuses brings no question" {
  set_time_limit(180s)
  tab = start_game(water: "Pool")
  type_letters(tab, "TICULATE")
  wait_for_stones(tab)
  wait(swelling_time)
  touch(tab, read_stream(tab)[0].at)
  expect advice_in(tab) == "The larva can't hold any more. Let a letter go."
  tab.press("enter")
  expect score_in(tab) == "22 points" and tab.count(css("dialog")) == 0
  expect tab.is_visible("Weighs 11, needs 6")
}

test "a word of nine letters isn't bound as its first eight without asking" {
  set_time_limit(120s)
  (letters, is_asked) = each(("TICULATES", true), ("TICULATE", false))
  tab = start_game(water: "Daily")
  enter_letters(tab, letters)
  wait_for_stones(tab)
  expect is_asking_about_overflow(tab) == is_asked
  expect score_in(tab) == if is_asked { "0 points" } else { "44 points" }
}

test "the help says that typing on calls off a waiting Enter" {
  tab = start_game()
  tab.press("escape")
  expect tab.has_text(css("dialog"), "Typing on calls off a waiting Enter.")
}

test "the question about a dead end takes the place of the one about a refused letter" {
  set_time_limit(120s)
  tab = start_game(water: "Daily")
  enter_letters(tab, "BORETUMSS")
  wait_for_stones(tab)
  expect tab.is_visible("Bind a dead end?")
  tab.click("Bind it anyway")
  expect tab.count(css("dialog.confirm")) == 0 and score_in(tab) == "48 points"
}
