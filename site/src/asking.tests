// Neither Bind nor Give up loses a game without asking first.
import test_tabs { BrowserTab, css, role, wait }
import ./player { advice_in, build, catch_letters, score_in, start_game }

with test_tabs

fn standing(tab: BrowserTab) -> Text { "{score_in(tab)}, {tab.name_of(css(".anchors"))}" }

// Builds SCARE, RENT, RENTS and TSAR, which leave one anchor, and then one word more.
fn play_to_last_anchor(last: Str) -> BrowserTab {
  tab = start_game(water: "Pool")
  for letters in ["E", "NT", "S", "AR", last] {
    build(tab, letters)
    expect tab.count(css("dialog")) == 0
  }

  expect tab.name_of(css(".anchors")) == "1 anchor" and tab.is_visible("Flood in 1 case")
  tab
}

test "Bind asks before it brings the flood that takes the last anchor" {
  set_time_limit(120s)
  tab = play_to_last_anchor("EA")
  expect standing(tab) == "68 points, 1 anchor" and tab.is_visible("Weighs 4, needs 8")
  tab.click("Trim")
  catch_letters(tab, "L")
  warning =
    "REAL weighs 4. Binding it brings a flood that needs 8, and the larva will be swept away."
  expect advice_in(tab) == warning
  tab.press("enter")
  expect tab.is_visible("Bind and be swept away?")
  expect tab.is_visible(
    "REAL is too light for the flood that it brings, and this is your last anchor."
  )
  tab.press("enter")
  expect tab.count(css("dialog")) == 0 and standing(tab) == "68 points, 1 anchor"
  expect advice_in(tab) == warning and tab.is_enabled("Let go")

  tab.click("Bind")
  tab.click("Bind it anyway")
  wait(3s)
  expect tab.is_visible(role(:heading, "Swept away")) and tab.texts(css(".total")) == ["80 points"]
}

test "the question about a dead end names the word" {
  tab = start_game(water: "Pool")
  build(tab, "F")
  expect tab.is_visible("Bind a dead end?")
    and tab.is_visible("No words lead from SCARF to hatching.")
}

test "a dead end that's also too light asks once, and names the ending that it brings" {
  set_time_limit(120s)

  // STORK, after ARREST, leads on for a little. Nothing follows REALMS, so no flood comes.
  (last, letters, question, ending) = each(
    ("REST", "ORK", "Bind and be swept away?", "Swept away"),
    ("EA", "LMS", "Bind a dead end?", "Walled in"),
  )
  tab = play_to_last_anchor(last)
  build(tab, letters)
  expect tab.is_visible(question)
  tab.click("Bind it anyway")
  wait(3s)
  expect tab.texts(css("dialog h2")) == [ending]
}

test "a double click on Give up doesn't answer its question" {
  (width, height) = each((320, 568), (390, 700), (568, 320), (1280, 800))
  tab = start_game(water: each("Brook", "Daily"))
  tab.resize(width, height)
  tab.press("escape")
  tab.double_click("Give up")
  expect tab.is_visible("Resume")
}

test "Give up asks, and then counts the points so far toward that water's best" {
  tab = start_game()
  build(tab, "E")
  wait(1500ms)
  tab.press("escape")
  tab.click("Give up")
  expect tab.is_visible("Give up this game?")
  expect tab.is_visible("Your 24 points will count toward your best in the brook.")
  wait(3s)
  match each("enter", "escape", "click") {
    "click" => tab.click("Keep this game")
    key => tab.press(key)
  }

  wait(3s)
  expect tab.texts(css("dialog h2")) == ["Paused"] and standing(tab) == "24 points, 3 anchors"
  expect advice_in(tab).contains("turn SCARE into") and tab.is_visible("Flood in 59 s")
  expect tab.stored_keys(:local) == []

  tab.click("Give up")
  tab.click("End the game")
  expect tab.is_focused("Begin")
  for _ in 0..2 {
    expect tab.texts(css(".best")) == ["Best: 24"]
    expect tab.has_text(css("label", showing: "Brook"), "Best: 24")
    tab.reload()
  }
}
