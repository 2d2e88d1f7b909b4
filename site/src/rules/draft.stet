// What the case and its loose stones spell so far.
import ./joining { Move, least_kept }
import ./larva { Larva }
import ./planner { moves_from }

pub type Draft =
  | bare
  | ready(Move)
  | begun(shed: Size, word_count: Int)
  | too_short(Move)
  | nonsense

// Reads the longest word that's left once at least `trim` letters have been shed. So the tail comes
// off by itself where it has to, and the player only trims it to choose a shorter word.
pub fn read_draft(larva: Larva, trim: Int) -> Draft {
  claim if result is :ready(move) { larva.can_bind(move) }

  (case, loose) = (larva.tube.word(), larva.tube.loose)
  if loose.is_empty() { return :bare }

  var spelled = List<Move>()
  for shed in trim..=case.size - least_kept {
    spelled.push(Move { shed, word: "{case[shed..]}{loose}" })
  }

  if spelled.first_where(move => larva.can_bind(move)) is some(move) { return :ready(move) }

  possible =
    moves_from(larva.vocabulary, case, loose, larva.length()).filter(move => move.shed >= trim)
  if possible.first() is some(first) {
    return :begun(first.shed, possible.count(move => move.shed == first.shed))
  }

  if spelled.first_where(move => larva.vocabulary.has(move.word)) is some(move) {
    return :too_short(move)
  }

  :nonsense
}

// An ending of the case that some legal words begin with.
pub data Opening { key shed: Size, ending: Text, word_count: Int }

pub fn openings(larva: Larva) -> List<Opening> {
  case = larva.tube.word()
  moves = moves_from(larva.vocabulary, case, "", larva.length())
  moves.chunks_by(move => move.shed).map(group => {
    shed = group[0].shed
    Opening { shed, ending: case[shed..], word_count: group.size }
  })
}
