// A set of words in capitals, which can be searched by how they begin.

// A longer case wouldn't be legible on a phone.
pub const longest_word = 10

// The words are in alphabetical order, and are frozen so that a copy of a game can share them.
pub type Vocabulary { pub readonly words: Frozen<List<Text>> }
  claim every word in @words { word.size <= longest_word }

pub fn Vocabulary.new(words: [Text]) -> Vocabulary {
  var distinct = List<Text>()
  for word in words.sorted() {
    if word.size <= longest_word and distinct.last() != word { distinct.push(word) }
  }

  Vocabulary { words: Frozen.of(distinct) }
}

pub fn Vocabulary.has(self, word: Str) -> Bool { @words.any(known => known == word) }

pub fn Vocabulary.starting_with(self, start: Str) -> [Text] {
  first = @words.partition_point(word => word < start)
  rest = @words[first..]
  rest[..rest.partition_point(word => word.starts_with(start))]
}
