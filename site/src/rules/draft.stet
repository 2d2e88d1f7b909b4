// What the case and the letters at its mouth spell so far, whether they're stones or outlines.
import ./joining { Move, is_open, least_kept }
import ./larva { Larva }
import ./planner { moves_from }

pub type Draft =
  | bare
  | ready(Move)
  | begun(shed: Size, word_count: Int)
  | too_short(Move)
  | nonsense

// The letters are ready exactly when they finish a legal word, and it's the longest such word.
// Otherwise the player is told to keep catching exactly when they begin one.
pub spec fn is_true_draft(
  draft: Draft,
  case: Str,
  letters: Str,
  trim: Int,
  length: Int,
  words: [Text],
) -> Bool {
  is_begun = any move: Move {
    move.shed >= trim and is_open(move, case, letters, length, words)
  }

  match draft {
    :ready(move) => is_finished(move, case, letters, trim, length, words) and every other: Move {
      if is_finished(other, case, letters, trim, length, words) { other.shed >= move.shed }
    }
    :bare => letters.is_empty()
    :begun(_, _) => is_begun
      and every move: Move { not is_finished(move, case, letters, trim, length, words) }
    :too_short(_) | :nonsense => not is_begun
  }
}

spec fn is_finished(
  move: Move,
  case: Str,
  letters: Str,
  trim: Int,
  length: Int,
  words: [Text],
) -> Bool {
  move.shed >= trim
    and move.is_legal(case, length, words)
    and move.word.bytes == case.bytes[move.shed..] + letters.bytes
}

// Reads the longest word that's left once at least `trim` letters have been shed. So the tail comes
// off by itself where it has to, and the player only trims it to choose a shorter word.
pub fn read_draft(larva: Larva, letters: Str, trim: Size) -> Draft {
  claim is_true_draft(
    result,
    larva.tube.word(),
    letters,
    trim,
    larva.length(),
    larva.vocabulary.words,
  )
  claim (result == :bare) == letters.is_empty()

  case = larva.tube.word()
  if letters.is_empty() { return :bare }

  var spelled = List<Move>()
  for shed in trim..=case.size - least_kept {
    spelled.push(Move { shed, word: "{case[shed..]}{letters}" })
  }

  prove every move: Move {
    if is_finished(move, case, letters, trim, larva.length(), larva.vocabulary.words) {
      move.shed - trim < spelled.size and spelled[move.shed - trim] == move
    }
  }

  finished =
    spelled.first_where(move => move.is_legal(case, larva.length(), larva.vocabulary.words))
  if finished is some(move) { return :ready(move) }

  possible =
    moves_from(larva.vocabulary, case, letters, larva.length()).filter(move => move.shed >= trim)
  if possible.first() is some(first) {
    return :begun(first.shed, possible.count(move => move.shed == first.shed))
  }

  if spelled.first_where(move => larva.vocabulary.has(move.word)) is some(move) {
    return :too_short(move)
  }

  :nonsense
}

// An ending of the case that some legal words begin with.
pub data Opening { key shed: Size, ending: Text, word_count: Int }

pub fn openings(larva: Larva) -> List<Opening> {
  case = larva.tube.word()
  moves = moves_from(larva.vocabulary, case, "", larva.length())
  moves.chunks_by(move => move.shed).map(group => {
    shed = group[0].shed
    Opening { shed, ending: case[shed..], word_count: group.size }
  })
}
