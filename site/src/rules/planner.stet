// Looks ahead through the vocabulary, to choose what the stream should offer and to foresee dead
// ends. None of the brief's rules depends on this file being right.
import random { Rng }
import ../words/vocabulary { Vocabulary }
import ./growth { full_growth, instar_at }
import ./joining { Move, is_open, least_kept }
import ./mineral { weight_of }

// Every legal move from `case` whose added letters begin with `prefix`, from the least shed to the
// most.
pub fn moves_from(vocabulary: Vocabulary, case: Str, prefix: Str, length: Int) -> List<Move> {
  claim every move in result { is_open(move, case, prefix, length, vocabulary.words) }
  claim every move: Move {
    if is_open(move, case, prefix, length, vocabulary.words) { result.has(move) }
  }

  var moves = List<Move>()
  for shed in 0..=case.size - least_kept {
    invariant every move in moves { is_open(move, case, prefix, length, vocabulary.words) }

    found = vocabulary.starting_with("{case[shed..]}{prefix}")
    for at, word in found {
      invariant every move: Move {
        is_tried = move.shed < shed or move.shed == shed and found[..at].has(move.word)
        if is_tried and is_open(move, case, prefix, length, vocabulary.words) { moves.has(move) }
      }

      if word.size >= length and word.size > case.size - shed { moves.push(Move { shed, word }) }
    }
  }

  moves
}

pub fn is_continued(vocabulary: Vocabulary, case: Str, length: Int) -> Bool {
  claim result == any move: Move { move.is_legal(case, length, vocabulary.words) }

  not moves_from(vocabulary, case, "", length).is_empty()
}

// A case, and how far the larva had grown once it had built it.
data Stage { word: Text, growth: Int }

// A life so far, which may go on past the real larva's into moves that are only imagined.
pub type Life { worn: List<Text>, now: Stage }

pub fn Life.new(cases: [Move], growth: Int) -> Life {
  Life {
    worn: cases.map(case => case.word),
    now: Stage { word: cases[cases.size - 1].word, growth },
  }
}

fn Life.has_worn(self, word: Str) -> Bool { @worn.has(word) }

fn Life.stage_after(self, move: Move) -> Stage {
  food = if @has_worn(move.word) { 0 } else { move.added_to(@now.word).size }
  Stage { word: move.word, growth: @now.growth + food }
}

fn Life.hatches_with(self, move: Move) -> Bool { @stage_after(move).growth >= full_growth }

// How much a move lacks of `weight`. One that hatches the larva meets no flood, and lacks nothing.
fn Life.shortfall(self, move: Move, weight: Int) -> Int {
  if @hatches_with(move) { 0 } else { max(0, weight - weight_of(move.word)) }
}

fn Life.moves(self, vocabulary: Vocabulary) -> List<Move> {
  moves_from(vocabulary, @now.word, "", instar_at(@now.growth).length)
}

// Whether some run of legal moves that begins with this one ends in hatching, floods aside.
pub fn Life.can_hatch_after(self, move: Move, vocabulary: Vocabulary) -> Bool {
  claim result or not @hatches_with(move)

  @detour_after(move, vocabulary) is not none
}

// The fewest worn words that the larva has to go back through after this move, before it takes a
// new one that leads on to hatching. It's none if there's no way to hatch.
fn Life.detour_after(self, move: Move, vocabulary: Vocabulary) -> Int? {
  claim result is not none or not @hatches_with(move)

  stage = @stage_after(move)
  if stage.growth >= full_growth { return 0 }

  // A worn word doesn't feed the larva, so each is worth reaching only once, by the shortest way.
  var reached: List<(Text, Int)> = [(stage.word, 0)], done = 0
  var there = Life { worn: @worn + [stage.word], now: stage }
  while done < reached.size {
    (word, detour) = copy reached[done]
    there.now.word = word
    for next in there.moves(vocabulary) {
      if not there.has_worn(next.word) {
        if there.can_hatch_after(next, vocabulary) { return detour }
      } else if not reached.any(it => it.0 == next.word) {
        reached.push((next.word, detour + 1))
      }
    }

    done += 1
  }

  none
}

// Picks a move that leads on to hatching. It prefers a new word, then one that weighs at least
// `weight` or hatches at once, and then one that's not much longer than it has to be.
pub fn Life.propose(self, vocabulary: Vocabulary, weight: Int, edit rng: Rng) -> Move? {
  // Unless it hatches the larva, no new word that leads on to hatching comes nearer to `weight`.
  claim every other: Move {
    if other.is_legal(@now.word, instar_at(@now.growth).length, vocabulary.words)
        and not @has_worn(other.word) {
      if @can_hatch_after(other, vocabulary) returns leads_on {
        not leads_on
          or result is some(move)
            and not @has_worn(move.word)
            and (@hatches_with(move) or weight_of(move.word) >= min(weight, weight_of(other.word)))
      }
    }
  }

  // A word that hatches the larva is never passed over for one that's too light.
  claim every other: Move {
    if other.is_legal(@now.word, instar_at(@now.growth).length, vocabulary.words)
        and not @has_worn(other.word)
        and @hatches_with(other) {
      result is some(move)
        and not @has_worn(move.word)
        and (weight_of(move.word) >= weight or @hatches_with(move))
    }
  }

  roomy = instar_at(@now.growth).length + 2
  var moves = @moves(vocabulary)
  rng.shuffle(edit moves)
  moves.sort_by(move => (@shortfall(move, weight), max(roomy, move.word.size)))

  // Every legal move is here, and none comes after one that falls further short.
  prove every later in 0..moves.size {
    every earlier in 0..=later {
      @shortfall(moves[earlier], weight) <= @shortfall(moves[later], weight)
    }
  }

  prove every other: Move {
    if other.is_legal(@now.word, instar_at(@now.growth).length, vocabulary.words) {
      moves.has(other)
    }
  }

  fresh = moves.first_where(move => not @has_worn(move.word) and @can_hatch_after(move, vocabulary))
  if fresh is some(move) { return move }

  // Going back by the shortest way keeps the hints from leading round in a circle.
  worn = moves.filter(move => @has_worn(move.word))
  detours = worn.filter_map(move => (try @detour_after(move, vocabulary), move))
  detours.min_by(it => it.0).map(it => it.1)
}
