// A set of words in capitals, which can be searched by how they begin.

// A longer case wouldn't be legible on a phone.
pub const longest_word = 10

// The words are in alphabetical order, and are frozen so that a copy of a game can share them.
pub type Vocabulary { pub readonly words: Frozen<List<Text>> }
  claim every word in @words { word.size <= longest_word }
  claim every later in 0..@words.size {
    every earlier in 0..later { @words[earlier] < @words[later] }
  }

pub fn Vocabulary.new(words: [Text]) -> Vocabulary {
  // No word of up to ten letters is lost, and none is made up.
  claim every word in words { word.size > 10 or result.words.has(word) }
  claim every word in result.words { words.has(word) }

  var distinct = List<Text>()
  for word in words.sorted() {
    if word.size <= longest_word and distinct.last() != word { distinct.push(word) }
  }

  Vocabulary { words: Frozen.of(distinct) }
}

pub fn Vocabulary.has(self, word: Str) -> Bool { @words.any(known => known == word) }

pub fn Vocabulary.starting_with(self, start: Str) -> [Text] {
  // The binary search finds just the words that a scan would.
  claim every word in @words {
    if word.starts_with(start) { result.has(word) }
  }

  claim every word in result { word.starts_with(start) and @words.has(word) }

  first = @words.partition_point(word => word < start)
  rest = @words[first..]
  rest[..rest.partition_point(word => word.starts_with(start))]
}
