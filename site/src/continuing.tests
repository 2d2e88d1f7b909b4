// A daily outlasts a reload, and nothing in it can be taken back that way.
import test_tabs { BrowserTab, css, role, wait }
import ./player {
  advice_in, build, catch_letters, choose, daily_key, follow_hint, give_up, hinted_letter,
  hinted_word, letters_in, offer_in, score_in, start_game,
}

with test_tabs

fn play_to_rent(tab: BrowserTab) {
  build(tab, "E")
  build(tab, "NT")
}

fn expect_hinted_at_rent(tab: BrowserTab, hint: Str) {
  expect advice_in(tab) == hint and tab.is_disabled("Let go") and score_in(tab) == "56 points"
  expect tab.name_of(css(".anchors")) == "2 anchors" and tab.is_visible("45 stones to hatching")
  expect tab.texts(css(".flood")) == ["Flood in 2 cases Weighs 4, needs 7"]
}

test "a daily is continued as it was, with its hint, after a reload or another game" {
  set_time_limit(120s)
  tab = start_game(water: "Daily")
  play_to_rent(tab)
  tab.click("Hint")
  (hint, word) = (advice_in(tab), hinted_word(tab))
  catch_letters(tab, hinted_letter(tab))
  tab.reload()
  expect offer_in(tab).contains("1 March: SCAR, gem E | Continue from 56 points")
  tab.click("Continue")
  expect_hinted_at_rent(tab, hint)

  tab.press("escape")
  tab.click("Leave for now")
  choose(tab, "Brook")
  build(tab, "E")
  expect score_in(tab) == "24 points"
  tab.press("escape")
  expect not tab.is_visible("Leave for now")
  tab.click("Resume")
  give_up(tab)
  choose(tab, "Daily", button: "Continue")
  expect_hinted_at_rent(tab, hint)

  added = word[if word.starts_with("RENT") { 4 } else if word.starts_with("ENT") { 3 } else { 2 }..]
  expect added.chars.all(letter => letters_in(tab).contains("{letter}"))
  catch_letters(tab, added)
  expect advice_in(tab).starts_with(word) and advice_in(tab).ends_with("it scores nothing.")
  tab.press("enter")
  tab.reload()
  tab.click("Continue")
  expect advice_in(tab).contains("turn {word} into") and score_in(tab) == "56 points"
}

test "a reload drops the loose stones and the trim, and ends a game in the three waters" {
  tab = start_game(water: "Daily")
  build(tab, "E")
  tab.click("Trim")
  catch_letters(tab, "D")
  tab.press("escape")
  tab.click("Leave for now")
  choose(tab, "Pool")
  build(tab, "T")
  tab.reload()
  tab.click("Continue")
  expect advice_in(tab).contains("turn SCARE into")
  expect tab.is_disabled("Let go") and tab.is_disabled("Untrim")
  expect tab.stored_keys(:local) == [daily_key()]
}

test "a daily that's over shows its score on the title, and reopens the same results" {
  set_time_limit(120s)
  tab = start_game(water: "Daily")
  build(tab, "ECROW")
  build(tab, "N")
  _ = follow_hint(tab)
  give_up(tab)
  results = tab.texts(css(".results"))
  if each(true, false) { tab.reload() } else { tab.click("Back to the title") }
  expect offer_in(tab).contains("| 136 points, par 880")
  tab.click("See results")
  expect tab.is_visible(role(:heading, "Gave up")) and tab.texts(css(".results")) == results
  tab.click("Copy the story")
  expect tab.copied() == "The Caddis Case (Daily 2027-03-01, 136 points, par 880): Gave up\n🟩🟨⬜"
}

test "a saved game that's unreadable or breaks the rules starts afresh, and the bests stay" {
  set_time_limit(120s)
  tab = start_game()
  build(tab, "E")
  give_up(tab)
  choose(tab, "Daily")
  play_to_rent(tab)
  saved = tab.stored(:local, daily_key()) else panic("nothing was saved")
  for altered in [
    saved.replace("RENT", "TENT"),
    saved[..saved.size - 1],
    saved.replace("3", "-3"),
    "",
    "null",
  ] {
    tab.store(:local, daily_key(), altered)
    tab.reload()
    expect tab.texts(css(".best")) == ["Best: 24"]
    choose(tab, "Daily")
    expect advice_in(tab).contains("turn SCAR into") and score_in(tab) == "0 points"
  }

  build(tab, "T")
  build(tab, "S")
  tab.reload()
  tab.click("Continue")
  expect advice_in(tab).contains("turn CARTS into")
}

test "where the browser won't save, the daily plays on and says so, until it can save again" {
  tab = start_game(water: "Daily")
  tab.set_storage_full(true)
  build(tab, "E")
  expect score_in(tab) == "48 points" and tab.is_visible("This game isn't being saved.")
  build(tab, "D")
  tab.press("escape")
  tab.click("Leave for now")
  tab.click("Continue")
  expect score_in(tab) == "88 points" and tab.is_visible("This game isn't being saved.")

  tab.set_storage_full(false)
  build(tab, "GE")
  expect not tab.is_visible("This game isn't being saved.")
  tab.reload()
  tab.click("Continue")
  expect score_in(tab) == "112 points"
}

test "an ending that couldn't be saved stands for as long as the page is open" {
  tab = start_game(water: "Daily")
  build(tab, "E")
  tab.set_storage_full(true)
  give_up(tab)
  expect tab.has_text(css(".results"), "This game isn't being saved.")
  tab.click("Back to the title")
  wait(2s)
  expect offer_in(tab).contains("| 48 points, par 880") and tab.is_visible("See results")
}
