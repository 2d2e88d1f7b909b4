// The game that's being played and its scene. Each function here keeps the two in step.
import ../rules/game { Game }
import ../scene/scene { Scene }
import ../scene/stage { Stage }
import ../words/english { built_in_words }

const first_word = "SCAR"

pub var game = Game(built_in_words(), first_word, :brook, new_seed())
pub var scene = Scene(@game, Stage {}, new_seed())

pub live letters_in_view =
  @scene.drift.in_view().map(slot => "{Char(@game.larva.stream.letter(slot))}").sorted().join(" ")

fn new_seed() -> Int { Random.below(1_000_000_000) }

pub fn resize(stage: Stage) { @scene.stage = stage }

pub fn advance(seconds: F64) {
  for slot in @scene.advance(seconds, @game) { @game.restock(slot) }
}
