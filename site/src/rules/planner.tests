import random
import ../words/english { built_in_words }

const all_words = built_in_words()

fn every_legal_move(case: Str, length: Int) -> List<Move> {
  var moves = List<Move>()
  for shed in 0..case.size {
    for word in all_words.words {
      move = Move { shed, word }
      if move.continues(case) and word.size >= length { moves.push(move) }
    }
  }

  moves
}

test "the quick search finds just the moves that the rule allows" {
  case = each("SCAR", "CARE", "HEAVY", "DRIFTING", "ARE")
  length = each(3, 7)
  expect moves_from(all_words, case, "", length) == every_legal_move(case, length)
}

test "a dead end is seen from two moves away" {
  vocabulary = Vocabulary(["CARE", "AREA", "EASY"])
  expect not can_hatch_after(Life("SCAR"), Move { shed: 1, word: "CARE" }, vocabulary)
  expect can_hatch_after(Life("SCAR"), Move { shed: 1, word: "CARE" }, all_words)
}

test "words that only lead round in a circle are a dead end" {
  vocabulary = Vocabulary(["AREA", "REAR"])
  expect not can_hatch_after(Life("CARE"), Move { shed: 1, word: "AREA" }, vocabulary)
}

test "the way to hatching may pass through a worn word, and may end in any word" {
  // The long word is only there to make the larva grow.
  var life = Life("SCAR")
  life.wear(Move { shed: 2, word: "AR{"Z".repeat(41)}AR" })
  life.wear(Move { shed: 43, word: "AREA" })
  life.wear(Move { shed: 1, word: "REAR" })
  expect life.growth == 46

  area = Move { shed: 2, word: "AREA" }
  expect can_hatch_after(life, area, Vocabulary(["AREA", "EARTHLY"]))
  expect not can_hatch_after(life, area, Vocabulary(["AREA", "EARTH"]))
}

test "the proposal is heavy enough, and leads on" (seed: u8) {
  var rng = random.new(seed)
  move = propose(Life("SCAR"), all_words, 9, edit rng) else panic("SCAR has many ways on")
  expect weight_of(move.word) >= 9
  expect not moves_from(all_words, move.word, "", 4).is_empty()
}
