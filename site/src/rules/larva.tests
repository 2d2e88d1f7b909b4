fn few_words() -> Vocabulary {
  Vocabulary(["ARE", "AREA", "CARE", "CARRY", "EAR", "REAR", "SCAR"])
}

fn letters_in_water(larva: Larva, count: Int) -> Text {
  var letters = ""
  for slot in 0..count { letters.push(larva.stream.letter(slot)) }
  letters
}

test "the promised letters stay in the water, whatever is restocked" {
  var larva = Larva(Course(few_words(), "SCAR", :brook), Move { shed: 2, word: "AREA" })
  for slot in 0..3 { larva.restock(slot, 'Z') }
  expect letters_in_water(larva, 3) == "EAZ"
}

test "a legal word is promised even if the planner offers none, or a wrong one" {
  proposed: Move? = each(none, Move { shed: 1, word: "CART" }, Move { shed: 3, word: "REAR" })
  expect Larva(Course(few_words(), "SCAR", :brook), proposed).promise
    == Move { shed: 2, word: "ARE" }
}

test "nothing is promised at a dead end" {
  carry = Move { shed: 1, word: "CARRY" }
  var larva = Larva(Course(few_words(), "SCAR", :brook), carry)
  for slot in 0..2 { expect larva.catch_stone(slot) }
  larva.bind(carry, 2, none)
  expect larva.tube.word() == "CARRY" and larva.promise is none
}

test "a word can't be bound without catching its letters" {
  care = Move { shed: 1, word: "CARE" }
  var larva = Larva(Course(few_words(), "SCAR", :brook), care)
  expect not larva.can_bind(care)
  expect larva.catch_stone(0)
  expect larva.can_bind(care)
}

test "the mouth holds eight stones" {
  var larva = Larva(Course(few_words(), "SCAR", :brook), none)
  for _ in 0..8 { expect larva.catch_stone(0) }
  expect not larva.catch_stone(0)
}
