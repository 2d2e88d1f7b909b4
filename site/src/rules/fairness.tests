// The proofs say nothing of a call that panics, so these make the same calls with the real words.
import ../words/english { built_in_words }
import ./floods { Water }
import ./planner { moves_from }
import ./playing { catch_letters, fill_next, type_letters }

const all_words = built_in_words()

test "any built-in case can be built on from the stream, unless it's walled in" (
  index: u16,
  water: Water,
  seed: u8,
) {
  set_time_limit(120s)
  game = Game(all_words, all_words.words[index % all_words.words.size], water, seed)
  if game.ending() != :walled_in { expect builds_from_stream(game) }
}

test "each of the words that one stone finishes can be bound" {
  var game = Game(all_words, "SCAR", :brook, 1)
  catch_letters(edit game, "E")
  for shed, word in ["SCARE", "CARE", "ARE"] { expect binds_caught_word(game, Move { shed, word }) }
}

test "a typed word is bound whole or not at all, whichever stones come between its keys" (
  seed: u8,
  index: u16,
  stones: List<Slot>,
) {
  moves = moves_from(all_words, "SCAR", "", 3)
  move = moves[index % moves.size]
  keys = move.added_to("SCAR").bytes.map(letter => Keystroke { letter: Letter(letter), stones })
  expect binds_typed_word(Game(all_words, "SCAR", :pool, seed), move, keys, stones)
}

test "the stream fills the outlines of every word that continues SCAR" {
  set_time_limit(120s)
  for seed, move in moves_from(all_words, "SCAR", "", 3) {
    var game = Game(all_words, "SCAR", :pool, seed)
    game.set_trim(move.shed)
    type_letters(edit game, move.added_to("SCAR"))
    while game.has_outlines() { fill_next(edit game) }
    _ = game.bind()
    expect game.word() == move.word
  }
}
