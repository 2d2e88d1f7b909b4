test "there are over 30,000 built-in words, each of three to ten capitals" {
  words = built_in_words().words
  expect words.size > 30_000
  for word in words {
    expect 3 <= word.size <= 10 and word.bytes.all(letter => letter is 'A'..='Z')
  }
}

test "each list is read, with its endings" {
  words = built_in_words()
  for word in [
    "SCAR", "CARE", "AREA", "PEBBLES", "DRIFTING", "TRIMMED", "HEAVIEST", "GENTLY", "CADDIS",
  ] {
    expect words.has(word)
  }
}

fn unknown_among(list: Str) -> List<Text> {
  known = built_in_words()
  list.words().list().map(word => word.upper_ascii()).filter(word => not known.has(word))
}

const once_refused = """
  algorithm atmosphere authority carnage cartel collection commercial conference consumer contents
  cultural defendant definition deliberate department depression developer difference discussion
  employment enterprise enthusiasm everything executive experience financial generation government
  individual instrument investment invitation lecturer management meet meets newsletter paragraph
  particular political population production reasonable regulation repaint reputation restaurant
  retirement revolution settlement successful timeline treatment understood
  """

const their_other_forms = """
  algorithms cartels consumers culturally defendants developers executives lecturers meeting met
  paragraphs reasonably repaints repainted repainting timelines treatments
  """

expect unknown_among(once_refused) == []
expect unknown_among(their_other_forms) == []
expect unknown_among("meeted carnages") == ["MEETED", "CARNAGES"]

// There's no dictionary to compare with. These were gathered by subject, and the lists by the
// alphabet, so a kind of word that the lists pass over shows up here.
table Subject | words: Str {
  work        | "accountant colleague consultant interview occupation profession promotion workplace"
  money       | "bankruptcy borrower economist expensive mortgage pensioner purchases wholesale"
  school      | "arithmetic assignment classroom curriculum dictionary graduation principals university"
  health      | "antibiotic diagnosis infections medication nutrition physician pregnancy transplant"
  home        | "bathroom dishwasher fireplace furnished household microwave toothbrush wallpaper"
  food        | "artichokes blueberry casserole grapefruit hamburger peppermint pineapple watermelon"
  travel      | "automobile helicopter motorcycle navigation pedestrian timetable traveler windshield"
  law         | "allegation conviction courtroom criminal parliament politician punishment referendum"
  arts        | "background biography conductor exhibition literature photograph saxophone sculpture"
  sport       | "basketball competitor goalkeeper gymnastics spectator tournament volleyball wrestler"
  science     | "bacterium calculator chromosome experiment hypothesis laboratory microscope radiation"
  nature      | "blackbird earthquake greenhouse hemisphere rainforest rhinoceros wilderness woodpecker"
  people      | "boyfriend foreigner friendship girlfriend grandchild inhabitant millennium youngster"
  feelings    | "admiration compassion confidence confusion curiosity excitement frustrated loneliness"
  talk        | "altogether basically conclusion expression frequency importance regardless suggestion"
}

test "the long words of everyday subjects are known" {
  expect Subject.all.flat_map(subject => unknown_among(subject.words)) == []
}
