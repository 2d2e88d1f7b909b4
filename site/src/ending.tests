import test_tabs { becomes_true, css, role, wait }
import ./player { advice_in, build, follow_hint, start_game }

with test_tabs

test "following the hints leads to hatching, and the story has every case" {
  set_time_limit(300s)
  tab = start_game(water: "Pool")
  var words: List<Text> = ["SCAR"]
  while not tab.is_visible("0 stones to hatching") { words.push(follow_hint(tab)) }

  expect becomes_true(10s, () => tab.is_visible("You hatched!"))

  // Only RYE follows SCARY, and it's too light for the first flood.
  expect words[..3] == ["SCAR", "SCARY", "RYE"]
  expect tab.texts(css(".total")) == ["100 points, with 100 for anchors"]
  expect tab.texts(css(".lineage li")).map(text => text.replace(" ", "")) == words
  tab.click("Copy the story")
  expect tab.copied() == "The Caddis Case (Pool, 100 points): You hatched!\n{words.join(" → ")}"
}

test "binding a dead end walls the larva in, and the next game starts afresh" {
  tab = start_game()
  build(tab, "F")
  tab.click("Bind it anyway")
  expect advice_in(tab) == "No word of 3 or more letters carries on from SCARF."

  // Escape doesn't pause a game that's over.
  tab.press("escape")
  wait(3s)
  expect tab.is_visible(role(:heading, "Walled in")) and tab.texts(css(".total")) == ["32 points"]
  expect tab.texts(css(".kept")) == ["S", "C", "A", "R"]
  tab.click("Play again")
  expect tab.texts(css(".score")) == ["0 points"] and tab.is_visible("48 stones to hatching")
}

test "a larva that never builds is swept away by the third flood" {
  set_time_limit(120s)
  tab = start_game(water: "Torrent")
  wait(89s)
  expect tab.name_of(css(".anchors")) == "1 anchor"
  wait(6s)
  expect tab.is_visible(role(:heading, "Swept away"))
  expect tab.has_text(css(".results"), "SCAR weighed 5, and the flood demanded 8.")
}

test "the best score is kept for its own water, and a lower one doesn't replace it" {
  tab = start_game()
  for letters in ["F", "KS"] {
    // SCARF scores 32, and ARKS scores 12.
    build(tab, letters)
    tab.click("Bind it anyway")
    wait(3s)
    expect tab.is_visible("Your best in the brook is 32.")
    tab.reload()
    expect tab.texts(css(".best")) == ["Best: 32"]
    expect tab.has_text(css("label", showing: "Brook"), "Best: 32")
    tab.click("Begin")
  }
}
