import test_tabs { becomes_true, css, role, wait }
import ./player {
  advice_in, build, catch_letters, follow_hint, give_up, letters_in, score_in, start_game,
}

with test_tabs

test "following the hints leads to hatching, and the story has every case" {
  set_time_limit(300s)
  tab = start_game(water: "Pool")
  var words: List<Text> = ["SCAR"]
  while not tab.is_visible("0 stones to hatching") { words.push(follow_hint(tab)) }

  expect becomes_true(10s, () => tab.is_visible("You hatched!"))

  // Only RYE follows SCARY, and it's too light for the first flood.
  expect words[..3] == ["SCAR", "SCARY", "RYE"]
  expect tab.texts(css(".total")) == ["100 points, with 100 for anchors"]
  expect tab.texts(css(".lineage li")).map(text => text.replace(" ", "")) == words
  tab.click("Copy the story")
  expect tab.copied() == "The Caddis Case (Pool, 100 points): You hatched!\n{words.join(" → ")}"
}

test "binding a dead end walls the larva in, and the next game starts afresh" {
  tab = start_game()
  build(tab, "F")
  tab.click("Bind it anyway")
  expect advice_in(tab) == "No word of 3 or more letters carries on from SCARF."

  // Escape doesn't pause a game that's over.
  tab.press("escape")
  wait(3s)
  expect tab.is_visible(role(:heading, "Walled in")) and tab.texts(css(".total")) == ["32 points"]
  expect tab.texts(css(".kept")) == ["S", "C", "A", "R"]
  tab.click("Play again")
  expect score_in(tab) == "0 points" and tab.is_visible("48 stones to hatching")
}

test "a larva that never builds is swept away by the third flood" {
  set_time_limit(120s)
  tab = start_game(water: "Torrent")
  wait(89s)
  expect tab.name_of(css(".anchors")) == "1 anchor"
  wait(6s)
  expect tab.is_visible(role(:heading, "Swept away"))
  expect tab.has_text(css(".results"), "SCAR weighed 5, and the flood demanded 8.")
}

test "the best score is kept for its own water, and a lower one doesn't replace it" {
  tab = start_game()
  for letters in ["F", "KS"] {
    // SCARF scores 32, and ARKS scores 12.
    build(tab, letters)
    tab.click("Bind it anyway")
    wait(3s)
    expect tab.is_visible("Your best in the brook is 32.")
    tab.reload()
    expect tab.texts(css(".best")) == ["Best: 32"]
    expect tab.has_text(css("label", showing: "Brook"), "Best: 32")
    tab.click("Begin")
  }
}

test "the results show each word beside the top word, and nothing shows that sooner" {
  tab = start_game()
  build(tab, "F")
  expect not tab.screen().contains("SCARECROW")
  tab.click("Bind it anyway")
  wait(3s)
  expect tab.texts(css("tbody tr")) == ["SCARF 32 SCARECROW 52"]
  expect not tab.screen().lower_ascii().contains("par")
}

test "the results say so where there was no top word" {
  set_time_limit(120s)
  tab = start_game(water: "Pool")
  for letters in ["E", "ST", "ORK"] { build(tab, letters) }
  tab.click("Bind it anyway")
  _ = follow_hint(tab)
  tab.click("Bind it anyway")
  wait(3s)
  expect tab.texts(css("tbody tr"))
    == ["SCARE 24 SCARECROW 52", "REST 8 SCARECROW 65", "STORK 14 RESTOCKING 56", "STORKS 0 None"]
}

test "a long life's words go on to a second page of the results" {
  set_time_limit(120s)
  tab = start_game()
  for _ in 0..13 {
    build(tab, "EA")
    build(tab, "R")
  }

  build(tab, "KS")
  tab.click("Bind it anyway")
  wait(3s)
  expect tab.count(css("tbody tr")) == 25
  tab.click("Next page")
  expect tab.texts(css("tbody td:first-child")) == ["REAR", "ARKS"]
}

test "giving up leaves nothing behind for the next game" {
  tab = start_game()
  build(tab, "E")
  catch_letters(tab, letters_in(tab)[..1])
  give_up(tab)
  tab.click("Begin")
  expect score_in(tab) == "0 points" and tab.is_disabled("Let go")
}
