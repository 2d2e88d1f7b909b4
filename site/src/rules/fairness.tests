// The proofs say nothing of a call that panics, so these make the same calls with the real words.
import ../words/english { built_in_words }
import ./course { Course }
import ./floods { Water }
import ./planner { moves_from }
import ./playing { catch_letters, fill_next, type_letters }

const all_words = built_in_words()

test "any built-in case can be built on from the stream, unless it's walled in" (
  index: u16,
  water: Water,
  seed: u8,
) {
  set_time_limit(120s)
  game = Game(all_words, all_words.words[index % all_words.words.size], water, seed)
  if game.ending() != :walled_in { expect builds_from_stream(game) }
}

test "each of the words that one stone finishes can be bound" {
  var game = Game(all_words, "SCAR", :brook, 1)
  catch_letters(edit game, "E")
  for shed, word in ["SCARE", "CARE", "ARE"] { expect binds_caught_word(game, Move { shed, word }) }
}

test "a typed word is bound whole or not at all, whichever stones come between its keys" (
  seed: u8,
  index: u16,
  stones: List<Slot>,
) {
  moves = moves_from(all_words, "SCAR", "", 3)
  move = moves[index % moves.size]
  keys = move.added_to("SCAR").bytes.map(letter => Keystroke { letter: Letter(letter), stones })
  expect binds_typed_word(Game(all_words, "SCAR", :pool, seed), move, keys, stones)
}

test "the stream fills the outlines of every word that continues SCAR" {
  set_time_limit(120s)
  for seed, move in moves_from(all_words, "SCAR", "", 3) {
    var game = Game(all_words, "SCAR", :pool, seed)
    game.set_trim(move.shed)
    type_letters(edit game, move.added_to("SCAR"))
    while game.has_outlines() { fill_next(edit game) }
    _ = game.bind()
    expect game.word() == move.word
  }
}

const articulate = Move { shed: 2, word: "ARTICULATE" }

// ARTICULATE is hinted, so a hint keeps its stones, and the water has its letters.
fn with_full_mouth(stones: Int) -> Game {
  var game = Game.resume(Course(all_words, "SCAR", :brook), articulate, 1)
  type_letters(edit game, "TICULATE")
  for _ in 0..stones { fill_next(edit game) }
  game
}

test "a larva whose mouth is full can still build from the stream" {
  expect builds_from_stream(with_full_mouth(each(0, 8)))
}

test "a refused letter is remembered, whatever happens around a full mouth" (
  letter: Letter,
  steps: List<Step>,
) {
  set_time_limit(120s)
  for stones in [0, 7, 8] {
    expect remembers_refusal(with_full_mouth(stones), letter, steps)
  }
}

test "a tap or a hint forgets a refused letter only if it changes the mouth's letters" {
  (stones, step, is_remembered) = each(
    (7, Step.tap(7), true),
    (7, Step.tap(0), false),
    (8, Step.tap(0), true),
    (7, Step.hint, false),
    (8, Step.hint, true),
  )
  var game = with_full_mouth(stones)
  expect not game.type_letter('S')
  take_step(edit game, step)
  expect game.mouth.doubt() == if is_remembered { some(:refused_letter) } else { none }
}
