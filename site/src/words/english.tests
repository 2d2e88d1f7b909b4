test "there are over 15,000 built-in words, each of three to ten capitals" {
  words = built_in_words().words
  expect words.size > 15_000
  for word in words {
    expect 3 <= word.size <= 10 and word.bytes.all(letter => letter is 'A'..='Z')
  }
}

test "each list is read, with its endings" {
  words = built_in_words()
  for word in [
    "SCAR", "CARE", "AREA", "PEBBLES", "DRIFTING", "TRIMMED", "HEAVIEST", "GENTLY", "CADDIS",
  ] {
    expect words.has(word)
  }
}
