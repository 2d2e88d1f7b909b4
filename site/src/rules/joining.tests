const words: List<Text> = ["ARE", "AREA", "CAR", "CARE", "RED", "SCAR", "SCARE"]

fn is_legal_after_scar(shed: Size, word: Str, larva_length: Int = 3) -> Bool {
  Move { shed, word }.is_legal("SCAR", larva_length, words)
}

test "a move may keep the whole case, or as little as two letters" {
  expect is_legal_after_scar(0, "SCARE")
  expect is_legal_after_scar(1, "CARE")
  expect is_legal_after_scar(2, "AREA")
}

test "a move can't keep one letter, add nothing, or cut in the wrong place" {
  expect not is_legal_after_scar(3, "RED")
  expect not is_legal_after_scar(4, "RED")
  expect not is_legal_after_scar(9, "RED")
  expect not is_legal_after_scar(1, "CAR")
  expect not is_legal_after_scar(2, "CARE")
}

test "a move has to make a known word that the larva fits in" {
  expect not is_legal_after_scar(1, "CART")
  expect is_legal_after_scar(2, "ARE") and not is_legal_after_scar(2, "ARE", larva_length: 4)
}

expect Move { shed: 2, word: "AREA" }.added_to("SCAR") == "EA"
expect first_legal_move("SCAR", 5, words) == Move { shed: 0, word: "SCARE" }
expect first_legal_move("SCAR", 6, words) is none
expect first_legal_move("SCAR", 3, []) is none
