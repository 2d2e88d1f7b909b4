import test_tabs { css, wait }
import ./player { advice_in, build, catch_letters, letters_in, start_game }

with test_tabs

test "SCAR becomes CARE and then AREA" {
  tab = start_game()
  expect tab.is_disabled("Bind") and tab.is_disabled("Let go") and tab.is_disabled("Untrim")
  catch_letters(tab, "E")
  expect advice_in(tab) == "SCARE weighs 6 and scores 24. Bind it, or keep catching."
  tab.click("Trim")
  expect advice_in(tab).starts_with("CARE weighs 5 and scores 15.")

  // Enter binds, though Trim was the last thing to be clicked.
  tab.press("enter")
  expect advice_in(tab) == "Catch letters to turn CARE into a word of 3 or more."
  catch_letters(tab, "A")
  tab.click("Bind")
  tab.press("enter")
  expect advice_in(tab) == "Catch letters to turn AREA into a word of 3 or more."
}

test "a letter that isn't in the water can't be typed" {
  tab = start_game()
  absent = "ZQXJKWVY".char_list().first_where(letter => not letters_in(tab).contains("{letter}"))
    else panic("every rare letter is in view")
  tab.press("{absent}".lower_ascii())
  expect advice_in(tab) == "No {absent} is in reach. Watch for one upstream."
  expect tab.is_disabled("Let go")
}

test "a wrong stone can't be bound, and can be let go" {
  tab = start_game()
  build(tab, "EM")
  expect advice_in(tab) == "The larva knows no word that fits SCAREM… Let a stone go."
  tab.press("backspace")
  expect tab.is_enabled("Bind")
  tab.click("Let go")
  tab.press("backspace")
  expect advice_in(tab) == "Catch letters to turn SCAR into a word of 3 or more."
}

test "trimming stops at two letters, and can be taken back" {
  tab = start_game()
  for _ in 0..5 { tab.press("right") }
  expect tab.is_disabled("Trim")
  catch_letters(tab, "E")
  expect advice_in(tab).starts_with("ARE weighs 3 and scores 6.")
  tab.press("left")
  tab.click("Untrim")
  expect advice_in(tab).starts_with("SCARE")
}

test "Enter presses a button that has the focus, and shortcuts catch nothing" {
  tab = start_game()
  catch_letters(tab, "E")
  tab.press_in("Trim", "enter")
  tab.press("ctrl+{letters_in(tab)[..1].lower_ascii()}")
  expect advice_in(tab).starts_with("CARE weighs")
}

test "the openings count the words that begin with each ending" {
  tab = start_game()
  build(tab, "ENA")

  // There is ARENAS. RENAME, ENABLE and ENACT have four forms each, and ENAMEL has two.
  expect tab.texts(css("footer li"))[..2] == ["ARENA… 1 word", "RENA… 4 words"]
  expect tab.texts(css("footer li"))[2] == "ENA… 10 words"
  catch_letters(tab, "B")
  expect advice_in(tab) == "ENAB… begins 4 words. Keep catching."
}
