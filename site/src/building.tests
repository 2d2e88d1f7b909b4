import test_tabs { css, wait }
import ./player {
  advice_in, build, catch_letters, enter_letters, fish_out, follow_hint, letters_in, score_in,
  start_game, type_letters, wait_for_stones,
}

with test_tabs

test "README.md's first moves go as it shows, whether or not the first letter is in reach" {
  set_time_limit(120s)
  tab = start_game(water: "Pool")
  if each(false, true) { fish_out(tab, "E") }
  type_letters(tab, "E")
  tab.press("right")
  tab.press("enter")
  wait_for_stones(tab)
  expect advice_in(tab).contains("turn CARE into") and score_in(tab) == "15 points"

  enter_letters(tab, "ER")
  wait_for_stones(tab)
  expect advice_in(tab).starts_with("The case held against the flood. The larva has molted.")
  wait(4s)
  expect advice_in(tab).contains("turn CAREER into") and score_in(tab) == "43 points"

  enter_letters(tab, "RAND")
  wait_for_stones(tab)
  expect advice_in(tab).contains("turn ERRAND into") and score_in(tab) == "57 points"
}

test "SCAR becomes CARE and then AREA" {
  tab = start_game()
  expect tab.is_disabled("Bind") and tab.is_disabled("Let go") and tab.is_disabled("Untrim")
  catch_letters(tab, "E")
  expect advice_in(tab) == "SCARE weighs 6 and scores 24. Bind it, or keep catching."
  tab.click("Trim")
  expect advice_in(tab).starts_with("CARE weighs 5 and scores 15.")

  // Enter binds, though Trim was the last thing to be clicked.
  tab.press("enter")
  expect advice_in(tab) == "Catch stones to turn CARE into a word of 3+ letters."
  catch_letters(tab, "A")
  tab.click("Bind")
  tab.press("enter")
  expect advice_in(tab) == "Catch stones to turn AREA into a word of 3+ letters."
}

test "CARTEL is offered" {
  tab = start_game()
  catch_letters(tab, "TEL")
  expect advice_in(tab) == "CARTEL weighs 7 and scores 21. Bind it, or keep catching."
}

test "a wrong stone can't be bound, and can be let go" {
  tab = start_game()
  build(tab, "EM")
  expect advice_in(tab)
    == "No known word fits SCAR + EM. Words have ten letters at most. Let a stone go."
  tab.press("backspace")
  expect tab.is_enabled("Bind")
  tab.click("Let go")
  tab.press("backspace")
  expect advice_in(tab) == "Catch stones to turn SCAR into a word of 3+ letters."
}

test "on the way to a word that's too long, the advice names the stones and gives the limit" {
  set_time_limit(120s)
  tab = start_game(water: "Pool")
  catch_letters(tab, "RANGEM")
  expect advice_in(tab)
    == "No known word fits SCAR + RANGEM. Words have ten letters at most. Let a stone go."
  tab.click("Let go")
  expect advice_in(tab).starts_with("ARRANGE weighs 8 and scores 16.")
  tab.press("escape")
  expect tab.has_text(css("dialog"), "Words have ten letters at most.")
}

test "trimming stops at two letters, and can be taken back" {
  tab = start_game()
  for _ in 0..5 { tab.press("right") }
  expect tab.is_disabled("Trim")
  catch_letters(tab, "E")
  expect advice_in(tab).starts_with("ARE weighs 3 and scores 6.")
  tab.press("left")
  tab.click("Untrim")
  expect advice_in(tab).starts_with("SCARE")
}

test "Enter presses a button that has the focus, and shortcuts catch nothing" {
  tab = start_game()
  catch_letters(tab, "E")
  tab.press_in("Trim", "enter")
  tab.press("ctrl+{letters_in(tab)[..1].lower_ascii()}")
  expect advice_in(tab).starts_with("CARE weighs")
}

test "the openings count the words that begin with each ending" {
  tab = start_game()
  build(tab, "ENA")

  // There is ARENAS. RENAME, ENABLE, ENACT, ENAMEL and ENAMOR have four forms each, and
  // ENACTMENT has two.
  expect tab.texts(css("footer li"))[..2] == ["ARENA… 1 word", "RENA… 4 words"]
  expect tab.texts(css("footer li"))[2] == "ENA… 18 words"
  catch_letters(tab, "B")
  expect advice_in(tab) == "ENAB… begins 4 words. Keep catching."
}

test "a word that was worn before can be bound, but gives no growth or points" {
  tab = start_game()
  build(tab, "EA")
  build(tab, "R")
  expect score_in(tab) == "20 points"
  catch_letters(tab, "EA")
  expect advice_in(tab) == "AREA weighs 4. You've worn it before, so it gives no growth or points."
  tab.press("enter")
  expect advice_in(tab).contains("turn AREA into")
  expect score_in(tab) == "20 points" and tab.is_visible("45 stones to hatching")
}

test "a word that's too short is named, and neither Bind nor Enter takes it" {
  tab = start_game(water: "Pool")
  build(tab, "CTIC")
  expect score_in(tab) == "16 points"
  catch_letters(tab, "Y")
  too_short = "ICY is too short. The larva needs 4 letters."
  expect advice_in(tab) == too_short and tab.is_disabled("Bind")
  tab.press("enter")
  expect advice_in(tab) == too_short and score_in(tab) == "16 points"
  expect tab.count(css("dialog")) == 0
}

test "a dead end is named, and Enter pressed twice doesn't bind it" {
  tab = start_game()
  catch_letters(tab, "F")
  expect advice_in(tab) == "SCARF is a dead end. No words lead from it to hatching."
  tab.press("enter")
  countdown = tab.texts(css(".flood h2"))
  wait(3s)
  expect tab.is_visible("Bind a dead end?") and tab.texts(css(".flood h2")) == countdown
  tab.press("enter")
  expect not tab.is_visible("Bind a dead end?") and tab.is_enabled("Let go")
}

test "a hint drops wrong stones, spells out a word, and scores nothing" {
  tab = start_game()
  catch_letters(tab, "EM")
  tab.press("?")
  word = follow_hint(tab)
  expect advice_in(tab).starts_with("Catch stones to turn {word} into")
  expect score_in(tab) == "0 points"
}
