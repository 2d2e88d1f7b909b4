type Sound = a | b | c

fn spell(sounds: [Sound]) -> Text { sounds.map(sound => sound.name.upper_ascii()).join("") }

test "words are sorted, and those that repeat or are too long are left out" {
  vocabulary = Vocabulary(["SCAR", "UNDERWATER", "AREA", "SCAR", "CATERPILLAR"])
  expect vocabulary.starting_with("") == ["AREA", "SCAR", "UNDERWATER"]
  expect vocabulary.has("AREA") and not vocabulary.has("ARE")
}

test "a search finds what a scan of every word would" (
  words: List<List<Sound>>,
  start: List<Sound>,
) {
  vocabulary = Vocabulary(words.map(word => spell(word)))
  prefix = spell(start.first_items(3))
  expect vocabulary.starting_with(prefix)
    == vocabulary.words.filter(word => word.starts_with(prefix))
}
