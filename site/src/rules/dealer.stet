// Chooses the letters of the stones that aren't part of the promise, so that the player's own idea
// for a word gets its letters too.
import random { Rng }
import ./larva { Larva }
import ./planner { moves_from }
import ./tube { Letter }

pub type Dealer { rng: Rng, is_alphabets_turn: Bool = false, last_in_alphabet: Letter = 'Z' }

pub fn Dealer.new(seed: Int) -> Dealer { Dealer { rng: random.new(seed) } }

// Half the stones go to the letters that the most words are waiting for. The others take the
// possible next letters in alphabetical turn, so that a rare one isn't starved.
pub fn Dealer.deal(edit self, larva: Larva) -> Letter {
  needs = still_needed(larva)
  @is_alphabets_turn = not @is_alphabets_turn
  if @is_alphabets_turn {
    next = needs.filter_map(need => first_missing(need.first_bytes(1), larva))
    if next.min_by(it => (it <= @last_in_alphabet, it)) is some(letter) {
      @last_in_alphabet = letter
      return letter
    }
  }

  @rng.choice(needs.filter_map(need => first_missing(need, larva))) else @any_letter(larva)
}

// Picking from a word gives each letter its usual frequency.
fn Dealer.any_letter(edit self, larva: Larva) -> Letter {
  word = larva.vocabulary.words[@rng.below(larva.vocabulary.words.size)]
  Letter(word[@rng.below(word.size)])
}

// For each word that could still be finished, the letters that are left to catch.
fn still_needed(larva: Larva) -> List<Text> {
  (case, loose) = (larva.tube.word(), larva.tube.loose)
  moves_from(larva.vocabulary, case, loose, larva.length())
    .map(move => "{move.added_to(case)[loose.size..]}")
}

fn first_missing(letters: Str, larva: Larva) -> Letter? {
  Letter(try letters.bytes.first_where(letter => not larva.stream.has(Letter(letter))))
}
