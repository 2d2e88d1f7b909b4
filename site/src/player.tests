// Steps that the page tests share. They see only what a player would.
import test_tabs { BrowserTab, becomes_true, css, open_tab, role }

// A small window and few frames make a long game quick to paint.
pub fn open_title() -> BrowserTab {
  tab = open_tab("/")
  tab.resize(390, 700)
  tab.set_frame_rate(4)
  tab
}

pub fn choose(tab: BrowserTab, water: Str, button: Str = "Begin") {
  tab.click(css("label", showing: water))
  tab.click(button)
}

pub fn start_game(water: Str = "Brook") -> BrowserTab {
  tab = open_title()
  choose(tab, water)
  tab
}

// What the title says of today's daily.
pub fn offer_in(tab: BrowserTab) -> Text { tab.texts(css("label:first-child small")).join(" | ") }

// The letters that par's words add on 1 March 2027.
pub const par_letters = [
  "ECROW", "DED", "UCTIBLE", "MISHED", "GEHOG", "LING", "ERING", "LEADER", "IVATIVE",
]

// Builds par's words, from the case that `done` of them leave.
pub fn build_par(tab: BrowserTab, done: Int = 0) {
  for letters in par_letters[done..] { build(tab, letters) }
}

pub fn give_up(tab: BrowserTab) {
  tab.press("escape")
  tab.click("Give up")
  tab.click("End the game")
}

// Where the browser keeps a date's daily. Every test begins on 1 March 2027.
pub fn daily_key(date: Str = "2027-03-01") -> Text { "daily/{date}" }

pub fn score_in(tab: BrowserTab) -> Text { tab.texts(css(".score")).join("") }

pub fn advice_in(tab: BrowserTab) -> Text { tab.texts(css("footer [role=status]")).join("") }

// Whatever the advice is, it spells out the end of the case and then the loose stones.
pub fn spelling_in(tab: BrowserTab) -> Text { advice_in(tab).replace(" + ", "") }

pub fn letters_in(tab: BrowserTab) -> Text {
  tab.name_of(css("canvas")).trim_prefix("The stream carries ")
}

// Types each letter once it has drifted into view.
pub fn catch_letters(tab: BrowserTab, letters: Str) {
  for letter in letters.chars {
    expect becomes_true(60s, () => letters_in(tab).contains("{letter}"))
    tab.press("{letter}".lower_ascii())
  }
}

// Types the letters all at once, without looking at the water.
pub fn type_letters(tab: BrowserTab, letters: Str) {
  for letter in letters.chars { tab.press("{letter}".lower_ascii()) }
}

pub fn enter_letters(tab: BrowserTab, letters: Str) {
  type_letters(tab, letters)
  tab.press("enter")
}

pub fn wait_for_stones(tab: BrowserTab) {
  expect becomes_true(120s, () => not advice_in(tab).contains("Waiting for"))
}

// Starts a game in which an E is in reach, and this letter isn't.
pub fn start_without(letter: Str, water: Str = "Pool") -> BrowserTab {
  tab = start_game(water: water)
  fish_out(tab, letter)
  expect letters_in(tab).contains("E")
  tab
}

// Takes a letter out of reach, by catching its stones and letting them go.
pub fn fish_out(tab: BrowserTab, letter: Str) {
  while letters_in(tab).contains(letter) {
    catch_letters(tab, letter)
    tab.press("backspace")
  }
}

pub fn build(tab: BrowserTab, letters: Str) {
  catch_letters(tab, letters)
  tab.press("enter")
}

// These two read advice such as "Try RENEW. Catch the glowing N next."
pub fn hinted_word(tab: BrowserTab) -> Text { advice_in(tab).trim_prefix("Try ").cut('.').0 }
pub fn hinted_letter(tab: BrowserTab) -> Text { advice_in(tab).trim_suffix(" next.").last_bytes(1) }

pub fn catch_hinted_letters(tab: BrowserTab) {
  while advice_in(tab).ends_with(" next.") { catch_letters(tab, hinted_letter(tab)) }
}

// Asks for a hint and does as it says. Returns the word that was hinted.
pub fn follow_hint(tab: BrowserTab) -> Text {
  tab.click("Hint")
  word = hinted_word(tab)
  catch_hinted_letters(tab)
  tab.click("Bind")
  word
}

// Has the tab miss another's binding of SCARE, as a frozen one would. Returns what was saved.
pub fn miss_scare(tab: BrowserTab) -> Text {
  saved = `{"bindings":[{"move":{"shed":0,"word":"SCARE"},"is_hinted":false}],"has_given_up":false}`
  tab.store(:local, daily_key(), saved, is_heard: false)
  saved
}
