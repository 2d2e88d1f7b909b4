import ../rules/planner { moves_from }

test "each starting case is a word with plenty of ways on" {
  words = built_in_words()
  for word in later_words {
    expect words.has(word) and moves_from(words, word, "", 3).size >= 25
  }
}
