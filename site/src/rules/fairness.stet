// What a player can count on, played out with the same calls that the page makes. These are proved
// for every game, whatever has happened in it so far, and the page never runs them.
import ./game { Game }
import ./joining { Move }
import ./stream { Slot }
import ./tube { Letter }

spec fn is_legal_in(game: Game, move: Move) -> Bool {
  move.is_legal(game.word(), game.larva.length(), game.larva.vocabulary.words)
}

// Once the letters of any legal word have been caught, trimming to it offers it, and it binds.
pub fn binds_caught_word(take game: Game, move: Move) -> Bool {
  proved require not game.is_over() and not game.has_outlines() and is_legal_in(game, move)
  proved require move.word.bytes == game.word().bytes[move.shed..] + game.loose().bytes
  claim result

  game.set_trim(move.shed)
  if game.mouth.draft != :ready(move) { return false }
  _ = game.bind()
  game.word() == move.word
}

// A key, and the stones that come within reach before the next.
pub data Keystroke { letter: Letter, stones: List<Slot> }

// The harm to rule out is typing one word and getting another. However the keys and the stones are
// interleaved, the word that was typed is the one that's offered, and it's that or nothing that
// binds.
pub fn binds_typed_word(take game: Game, move: Move, keys: [Keystroke], later: [Slot]) -> Bool {
  proved require not game.is_over() and game.mouth.letters.is_empty() and is_legal_in(game, move)
  proved require move.word.bytes == game.word().bytes[move.shed..] + keys.map(key => key.letter)
  claim result

  before = copy game.word()
  game.set_trim(move.shed)
  spec start = game
  for at, key in keys {
    invariant is_same_case(game, start)
      and game.mouth.letters.bytes == keys[..at].map(it => it.letter)

    if not game.type_letter(key.letter) { return false }
    offer_stones(edit game, key.stones)
  }

  game.wait_to_bind()
  offer_stones(edit game, later)
  if game.mouth.waiting != move { return false }
  expected = if game.has_outlines() { before } else { move.word }
  _ = game.bind()
  game.word() == expected
}

fn offer_stones(edit game: Game, stones: [Slot]) {
  claim is_same_case(game, old game) and game.mouth.letters == old game.mouth.letters
  claim game.mouth.waiting == old game.mouth.waiting

  for slot in stones { _ = game.fill_outline(slot) }
}

spec fn is_same_case(a: Game, b: Game) -> Bool {
  a.word() == b.word()
    and a.mouth.trim == b.mouth.trim
    and a.ending() == b.ending()
    and a.larva.growth == b.larva.growth
    and identical(a.larva.vocabulary, b.larva.vocabulary)
}

// Anything that can happen between a key and a binding.
pub type Step =
  | key(Letter)
  | fill(Slot)
  | tap(Slot)
  | drift(Slot)
  | let_go(Size)
  | trim(Int)
  | hint
  | enter
  | wait(u16)

// The harm to rule out is binding, unasked, what's left of a word whose end was refused. Whatever
// happens next, the game has its reason to ask for as long as the mouth spells what it did.
pub fn remembers_refusal(take game: Game, letter: Letter, steps: [Step]) -> Bool {
  proved require not game.is_over()
  claim result

  if game.type_letter(letter) { return true }
  letters = copy game.mouth.letters
  for step in steps {
    invariant game.mouth.letters == letters and game.mouth.has_overflowed

    take_step(edit game, step)
    if game.mouth.letters != letters { return true }
  }

  game.mouth.doubt() == :refused_letter
}

fn take_step(edit game: Game, step: Step) {
  claim if game.mouth.letters == old game.mouth.letters and old game.mouth.has_overflowed {
    game.mouth.has_overflowed
  }

  match step {
    :key(letter) => _ = game.type_letter(letter)
    :fill(slot) => _ = game.fill_outline(slot)
    :tap(slot) => _ = game.catch_stone(slot)
    :drift(slot) => game.restock(slot)
    :let_go(index) => if index < game.mouth.letters.size { game.let_go(index) }
    :trim(trim) => game.set_trim(trim)
    :hint => game.take_hint()
    :enter => game.wait_to_bind()
    :wait(milliseconds) => _ = game.pass_time(milliseconds)
  }
}

// The harm to rule out is a player who's stranded though a word exists. While there's a legal word,
// a larva that hasn't hatched, been swept away or given up can drop what it holds, catch stones
// that are in the stream now, and bind them.
pub fn builds_from_stream(take game: Game) -> Bool {
  proved require game.ending() is not some(:hatched | :swept_away | :gave_up)
  proved require any move: Move { is_legal_in(game, move) }
  claim result

  move = copy game.larva.promise else return false
  needed = copy game.larva.stream.promised
  game.keep_loose(0)
  for slot in 0..needed.size {
    invariant game.loose().bytes == needed.bytes[..slot] and not game.has_outlines()

    if not game.catch_stone(slot) { return false }
  }

  binds_caught_word(game, move)
}

// The title and the streak go by a daily's course, and so have to see the same ending as its game.
pub proof fn ends_with_its_course(game: Game) {
  require not game.floods.water.is_timed
  claim if game.course.is_over() returns is_over { is_over == game.is_over() }
  claim game.course.has_hatched() == (game.ending() == :hatched)
  claim game.course.score() == game.score()
}
