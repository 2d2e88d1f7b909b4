import ../words/vocabulary { Vocabulary }
import ./course { Course }
import ./tube { Letter }

const spare_slot = 17

fn catch_letters(edit larva: Larva, letters: Str) {
  for letter in letters.bytes {
    larva.restock(spare_slot, Letter(letter))
    expect larva.catch_stone(spare_slot)
  }
}

fn scar() -> Larva {
  words = Vocabulary(["ARENA", "ARENAS", "CARE", "NAP", "SCAR", "SCARE"])
  Larva(Course(words, "SCAR", :brook), none)
}

expect read_draft(scar(), "", 0) == :bare
expect read_draft(scar(), "EN", 0) == :begun(2, 2)
expect read_draft(scar(), "ENA", 0) == :ready(Move { shed: 2, word: "ARENA" })
expect read_draft(scar(), "Z", 0) == :nonsense

test "trimming chooses among the words that the same stones spell" {
  expect read_draft(scar(), "E", 0) == :ready(Move { shed: 0, word: "SCARE" })
  expect read_draft(scar(), "E", 1) == :ready(Move { shed: 1, word: "CARE" })
  expect read_draft(scar(), "E", 2) == :begun(2, 2)
}

test "a word that the larva has outgrown is too short" {
  var larva = scar()
  catch_letters(edit larva, "ENA")
  larva.bind(Move { shed: 2, word: "ARENA" }, 3, none)
  expect read_draft(larva, "P", 0) == :too_short(Move { shed: 3, word: "NAP" })
}

test "each ending that begins a word is an opening" {
  found = openings(scar()).map(opening => "{opening.ending} {opening.word_count}")
  expect found == ["SCAR 1", "CAR 1", "AR 2"]
}
