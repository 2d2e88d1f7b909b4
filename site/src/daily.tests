// A daily that's played at one sitting. Every test begins on 1 March 2027.
import test_tabs { css, role, wait }
import ./player {
  advice_in, build, build_par, catch_letters, follow_hint, give_up, offer_in, score_in, start_game,
}

with test_tabs

test "a word that adds the gem scores double, and one that only keeps it doesn't" {
  tab = start_game(water: "Daily")
  expect advice_in(tab).contains("turn SCAR into") and tab.texts(css(".daily")) == ["Gem E Par 880"]
  catch_letters(tab, "E")
  expect advice_in(tab)
    == "SCARE weighs 6 and scores 48. The gem makes it score double. Bind it, or keep catching."
  tab.press("enter")
  expect score_in(tab) == "48 points"
  catch_letters(tab, "D")
  expect advice_in(tab) == "SCARED weighs 8 and scores 40. Bind it, or keep catching."
  tab.press("enter")
  build(tab, "GE")
  expect score_in(tab) == "112 points"
}

test "two gems double a word only once" {
  tab = start_game(water: "Daily")
  build(tab, "EER")
  expect score_in(tab) == "42 points"
}

test "the pool has no gem and no par" {
  tab = start_game(water: "Pool")
  catch_letters(tab, "E")
  expect advice_in(tab) == "SCARE weighs 6 and scores 24. Bind it, or keep catching."
  expect tab.count(css(".daily")) == 0
}

test "par's words hatch the larva with par, and leave the pool without a best" {
  set_time_limit(300s)
  tab = start_game(water: "Daily")
  build_par(tab)
  wait(6s)
  expect tab.texts(css(".results > p"))[0]
    == "A caddisfly takes wing, and leaves DERIVATIVE on the stream bed."
  expect tab.texts(css(".total")) == ["880 points, with 150 for anchors"]
  expect tab.texts(css("tbody tr"))
    == [
      "SCARECROW 104", "CROWDED 96", "DEDUCTIBLE 84", "BLEMISHED 78", "HEDGEHOG 78", "OGLING 16",
      "LINGERING 88", "RINGLEADER 96", "DERIVATIVE 90",
    ].map(row => "{row} {row}")
  expect tab.texts(css(".standing")) == ["Par is 880. Your streak is 1 day."]
  tab.click("Copy the story")
  expect tab.copied()
    == "The Caddis Case (Daily 2027-03-01, 880 points, par 880): You hatched!\n{"🟩".repeat(9)}"
  tab.click("Back to the title")
  expect tab.count(css(".best")) == 0 and offer_in(tab).ends_with("880 points, par 880 | Streak: 1")
}

test "giving up ends the day with the points so far, and shows par's words only then" {
  set_time_limit(120s)
  tab = start_game(water: "Daily")
  build(tab, "ECROW")
  build(tab, "N")
  hinted = follow_hint(tab)
  tab.press("escape")
  tab.click("Give up")
  expect tab.is_visible("This is the day's only try. It will end with your 136 points.")
  expect not tab.screen().contains("CROWDED")
  tab.click("End the game")

  expect tab.is_visible(role(:heading, "Gave up")) and tab.texts(css(".total")) == ["136 points"]
  rows = tab.texts(css("tbody tr"))
  expect rows[..2] == ["SCARECROW 104 SCARECROW 104", "CROWN 32 CROWDED 96"]
  expect rows.size == 3 and rows[2].starts_with("{hinted} 0 ")
  expect tab.has_text(css(".standing"), "Par is 880.")
  expect tab.texts(css(".par li")).map(text => text.replace(" ", "")).join(" ")
    == "SCAR SCARECROW CROWDED DEDUCTIBLE BLEMISHED HEDGEHOG OGLING LINGERING RINGLEADER DERIVATIVE"
  expect tab.texts(css("dialog .row button")) == ["Back to the title", "Copy the story"]
  tab.click("Copy the story")
  expect tab.copied() == "The Caddis Case (Daily 2027-03-01, 136 points, par 880): Gave up\n🟩🟨⬜"
}

test "the results of a daily that was given up name the case that the larva stays in" {
  tab = start_game(water: "Daily")
  build(tab, "E")
  give_up(tab)
  expect tab.texts(css(".results > p"))[0] == "The larva stays in SCARE, and won't hatch."
}
