// Steps that the tests of a Game share.
import ./floods { Verdict }
import ./game { Game }
import ./stream { stone_count }

// Lets stones drift by until the letter turns up, as a player would, and catches it.
fn wait_for(edit game: Game, letter: u8) {
  for turn in 0..stone_count * 20 {
    slot = turn % stone_count
    if game.larva.stream.letter(slot) == letter {
      expect game.catch_stone(slot)
      return
    }

    game.restock(slot)
  }

  panic("the letter never came")
}

pub fn catch_letters(edit game: Game, letters: Str) {
  for letter in letters.bytes { wait_for(edit game, letter) }
}

pub fn build(edit game: Game, trim: Int, letters: Str) -> Verdict? {
  game.set_trim(trim)
  catch_letters(edit game, letters)
  game.bind()
}
