// Looks ahead through the vocabulary, to choose what the stream should offer and to foresee dead
// ends. None of the brief's rules depends on this file being right.
import random { Rng }
import ../words/vocabulary { Vocabulary }
import ./joining { Move, is_open, least_kept }
import ./life { Life }
import ./mineral { weight_of }

// Every legal move from `case` whose added letters begin with `prefix`, from the least shed to the
// most.
pub fn moves_from(vocabulary: Vocabulary, case: Str, prefix: Str, length: Int) -> List<Move> {
  claim every move in result { is_open(move, case, prefix, length, vocabulary.words) }
  claim every move: Move {
    if is_open(move, case, prefix, length, vocabulary.words) { result.has(move) }
  }

  var moves = List<Move>()
  for shed in 0..=case.size - least_kept {
    invariant every move in moves { is_open(move, case, prefix, length, vocabulary.words) }

    found = vocabulary.starting_with("{case[shed..]}{prefix}")
    for at, word in found {
      invariant every move: Move {
        is_tried = move.shed < shed or move.shed == shed and found[..at].has(move.word)
        if is_tried and is_open(move, case, prefix, length, vocabulary.words) { moves.has(move) }
      }

      if word.size >= length and word.size > case.size - shed { moves.push(Move { shed, word }) }
    }
  }

  moves
}

pub fn is_continued(vocabulary: Vocabulary, case: Str, length: Int) -> Bool {
  claim result == any move: Move { move.is_legal(case, length, vocabulary.words) }

  not moves_from(vocabulary, case, "", length).is_empty()
}

fn moves_in(life: Life, vocabulary: Vocabulary) -> List<Move> {
  moves_from(vocabulary, life.word(), "", life.length())
}

fn after(take life: Life, move: Move) -> Life {
  life.wear(move)
  life
}

// Whether some run of legal moves that begins with this one ends in hatching, floods aside.
pub fn can_hatch_after(life: Life, move: Move, vocabulary: Vocabulary) -> Bool {
  claim result or not life.hatches_with(move)

  detour_after(life, move, vocabulary) is not none
}

// The fewest worn words that the larva has to go back through after this move, before it takes a
// new one that leads on to hatching. It's none if there's no way to hatch.
fn detour_after(life: Life, move: Move, vocabulary: Vocabulary) -> Int? {
  claim result is not none or not life.hatches_with(move)

  if life.hatches_with(move) { return 0 }

  // A worn word doesn't feed the larva, so each is worth reaching only once, by the shortest way.
  var reached: List<Text> = [move.word], waiting = Deque<(Life, Int)>()
  waiting.push_back((after(life, move), 0))
  while waiting.pop_front() is some((there, detour)) {
    for next in moves_in(there, vocabulary) {
      if not there.has_worn(next.word) {
        if can_hatch_after(there, next, vocabulary) { return detour }
      } else if not reached.has(next.word) {
        reached.push(next.word)
        waiting.push_back((after(there, next), detour + 1))
      }
    }
  }

  none
}

// Picks a move that leads on to hatching. It prefers a new word, then one that weighs at least
// `weight` or hatches at once, and then one that's not much longer than it has to be.
pub fn propose(life: Life, vocabulary: Vocabulary, weight: Int, edit rng: Rng) -> Move? {
  // Unless it hatches the larva, no new word that leads on to hatching comes nearer to `weight`.
  claim every other: Move {
    if other.is_legal(life.word(), life.length(), vocabulary.words)
        and not life.has_worn(other.word) {
      if can_hatch_after(life, other, vocabulary) returns leads_on {
        not leads_on
          or result is some(move)
            and not life.has_worn(move.word)
            and (life.hatches_with(move)
              or weight_of(move.word) >= min(weight, weight_of(other.word)))
      }
    }
  }

  // A word that hatches the larva is never passed over for one that's too light.
  claim every other: Move {
    if other.is_legal(life.word(), life.length(), vocabulary.words)
        and not life.has_worn(other.word)
        and life.hatches_with(other) {
      result is some(move)
        and not life.has_worn(move.word)
        and (weight_of(move.word) >= weight or life.hatches_with(move))
    }
  }

  roomy = life.length() + 2
  var moves = moves_in(life, vocabulary)
  rng.shuffle(edit moves)
  moves.sort_by(move => (life.shortfall(move, weight), max(roomy, move.word.size)))

  // Every legal move is here, and none comes after one that falls further short.
  prove every later in 0..moves.size {
    every earlier in 0..=later {
      life.shortfall(moves[earlier], weight) <= life.shortfall(moves[later], weight)
    }
  }

  prove every other: Move {
    if other.is_legal(life.word(), life.length(), vocabulary.words) { moves.has(other) }
  }

  fresh = moves.first_where(
    move => not life.has_worn(move.word) and can_hatch_after(life, move, vocabulary)
  )
  if fresh is some(move) { return move }

  // Going back by the shortest way keeps the hints from leading round in a circle.
  worn = moves.filter(move => life.has_worn(move.word))
  detours = worn.filter_map(move => (try detour_after(life, move, vocabulary), move))
  detours.min_by(it => it.0).map(it => it.1)
}
