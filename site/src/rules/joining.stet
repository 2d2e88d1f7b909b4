// The rule for turning one case into the next. A word's first letter is the case's tail, and its
// last letter is the case's mouth.
import json { Json }

pub const least_kept = 2

// One way to rebuild a case: how many letters fall off its tail, and the word that it becomes.
pub data Move { shed: Size, word: Text }
pub Move is Json

// Whether the move keeps enough of `case`, unchanged, and adds something to it.
pub fn Move.continues(self, case: Str) -> Bool {
  claim result
    == (case.size - @shed >= 2
      and @word.size > case.size - @shed
      and every i in @shed..case.size { @word[i - @shed] == case[i] })

  kept = case.size - @shed
  least_kept <= kept < @word.size and @word.bytes[..kept] == case.bytes[@shed..]
}

// The letters that have to be caught for this move.
pub fn Move.added_to(self, case: Str) -> Str {
  require @continues(case)
  claim case.bytes[@shed..] + result.bytes == @word.bytes

  @word[case.size - @shed..]
}

// A move is legal if it continues the case, and makes one of `words` that the larva fits in.
pub fn Move.is_legal(self, case: Str, larva_length: Int, words: [Text]) -> Bool {
  // The other claims say "legal" by calling this, so here it's spelled out from the brief.
  claim result
    == ((any word in words { word == @word })
      and @word.size >= larva_length
      and 2 <= case.size - @shed < @word.size
      and @word.bytes.starts_with(case.bytes[@shed..]))

  @continues(case) and @word.size >= larva_length and words.has(@word)
}

// A legal move is open if the letters that it adds begin with `prefix`.
pub spec fn is_open(move: Move, case: Str, prefix: Str, length: Int, words: [Text]) -> Bool {
  move.is_legal(case, length, words)
    and move.word.bytes.starts_with(case.bytes[move.shed..] + prefix.bytes)
}

// Tries every word at every cut, so it's slow but can't overlook anything.
pub fn first_legal_move(case: Str, larva_length: Int, words: [Text]) -> Move? {
  claim if result is some(move) { move.is_legal(case, larva_length, words) }
  claim if result is none {
    every move: Move { not move.is_legal(case, larva_length, words) }
  }

  for word in words {
    for shed in 0..case.size {
      invariant every move: Move {
        if move.word == word and move.shed < shed { not move.is_legal(case, larva_length, words) }
      }

      move = Move { shed, word }
      if move.is_legal(case, larva_length, words) { return move }
    }
  }

  none
}
