// English's regular endings, so that the word lists need only hold each word's stem.

fn is_vowel(letter: u8) -> Bool { letter is 'A' | 'E' | 'I' | 'O' | 'U' }

fn without_last(stem: Str) -> Str { stem[..stem.size - 1] }

// The Y of CARRY turns into an I before an ending, but that of PLAY doesn't.
fn has_changing_y(stem: Str) -> Bool { stem.ends_with("Y") and not is_vowel(stem[stem.size - 2]) }

fn with_s(stem: Str) -> Text {
  if has_changing_y(stem) { return "{without_last(stem)}IES" }
  hisses = ["S", "X", "Z", "CH", "SH"].any(ending => stem.ends_with(ending))
  if hisses { "{stem}ES" } else { "{stem}S" }
}

// Adds an ending that begins with an E, such as ED or EST.
fn with_e_ending(stem: Str, ending: Str) -> Text {
  if has_changing_y(stem) { return "{without_last(stem)}I{ending}" }
  "{stem.trim_suffix("E")}{ending}"
}

fn with_ing(stem: Str) -> Text {
  if stem.ends_with("EE") { "{stem}ING" } else { "{stem.trim_suffix("E")}ING" }
}

fn with_ly(stem: Str) -> Text {
  if stem.ends_with("IC") { return "{stem}ALLY" }
  if stem.ends_with("IE") { return "{without_last(stem)}LY" }
  if stem.ends_with("LE") and not is_vowel(stem[stem.size - 3]) { return "{without_last(stem)}Y" }
  if stem is "SHY" | "SLY" | "WRY" { return "{stem}LY" }
  if has_changing_y(stem) { "{without_last(stem)}ILY" } else { "{stem}LY" }
}

pub fn noun_forms(stem: Str) -> List<Text> { [stem, with_s(stem)] }

pub fn verb_forms(stem: Str) -> List<Text> {
  [stem, with_s(stem), with_e_ending(stem, "ED"), with_ing(stem)]
}

pub fn doubling_verb_forms(stem: Str) -> List<Text> {
  doubled = "{stem}{stem.last_bytes(1)}"
  [stem, with_s(stem), "{doubled}ED", "{doubled}ING"]
}

pub fn compared_forms(stem: Str) -> List<Text> {
  [stem, with_e_ending(stem, "ER"), with_e_ending(stem, "EST")]
}

pub fn adverb_forms(stem: Str) -> List<Text> { [stem, with_ly(stem)] }
