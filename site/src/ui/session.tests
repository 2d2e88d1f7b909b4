import ../rules/planner { moves_from }

test "each starting case is a word with plenty of ways on" {
  words = built_in_words()
  for word in later_words {
    expect words.has(word) and moves_from(words, word, "", 3).size >= 25
  }
}

test "each starting case can lead to hatching" {
  words = built_in_words()
  for word in later_words {
    born = Game(words, word, :brook, 1)
    expect born.larva.promise is some(move) and not born.is_dead_end(move)
  }
}
