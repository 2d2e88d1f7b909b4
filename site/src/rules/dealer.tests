import ../words/english { built_in_words }
import ../words/vocabulary { Vocabulary }
import ./course { Course }
import ./joining { Move }
import ./stream { stone_count }

const all_words = built_in_words()
const care = Move { shed: 1, word: "CARE" }

test "the stream favors letters that a word is waiting for" (seed: u8) {
  var larva = Larva(Course(Vocabulary(["CARE", "CARP", "CARVE"]), "SCAR", :brook), care)
  var dealer = Dealer(seed)
  expect dealer.deal(larva) == 'P'
  larva.restock(1, 'P')
  expect dealer.deal(larva) == 'V'
}

test "the K of ARK comes, though hundreds of words want other letters" (seed: u8) {
  var larva = Larva(Course(all_words, "SCAR", :brook), care), dealer = Dealer(seed), wait = 0
  for turn in 0..100 {
    letter = dealer.deal(larva)
    larva.restock(1 + turn % (stone_count - 1), letter)
    wait = if larva.stream.has('K') { 0 } else { wait + 1 }
    expect wait <= 30
  }
}
