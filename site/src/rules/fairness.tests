// The proofs say nothing of a call that panics, so these make the same calls with the real words.
import ../words/english { built_in_words }
import ./floods { Water }
import ./playing { catch_letters }

const all_words = built_in_words()

test "any built-in case can be built on from the stream, unless it's walled in" (
  index: u16,
  water: Water,
  seed: u8,
) {
  set_time_limit(120s)
  game = Game(all_words, all_words.words[index % all_words.words.size], water, seed)
  if game.ending() != :walled_in { expect builds_from_stream(game) }
}

test "each of the words that one stone finishes can be bound" {
  var game = Game(all_words, "SCAR", :brook, 1)
  catch_letters(edit game, "E")
  for shed, word in ["SCARE", "CARE", "ARE"] { expect binds_caught_word(game, Move { shed, word }) }
}
