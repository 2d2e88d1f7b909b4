// The built-in words. To add one, put its stem in the list that gives it the right endings.
import ./inflection
import ./vocabulary { Vocabulary }

const nouns: Str = embed "nouns.txt"
const verbs: Str = embed "verbs.txt"
const doubling_verbs: Str = embed "doubling-verbs.txt"
const short_adjectives: Str = embed "short-adjectives.txt"
const adjectives: Str = embed "adjectives.txt"
const other_words: Str = embed "other-words.txt"

fn stems(list: Str) -> List<Text> { list.words().list().map(word => word.upper_ascii()) }

pub fn built_in_words() -> Vocabulary {
  Vocabulary(
    stems(nouns).flat_map(stem => inflection.noun_forms(stem))
      + stems(verbs).flat_map(stem => inflection.verb_forms(stem))
      + stems(doubling_verbs).flat_map(stem => inflection.doubling_verb_forms(stem))
      + stems(short_adjectives).flat_map(stem => inflection.compared_forms(stem))
      + stems(adjectives).flat_map(stem => inflection.adverb_forms(stem))
      + stems(other_words)
  )
}
