// The sentence under the stream, which says where the player stands.
import ../rules/game { Ending, Game }
import ../rules/joining { Move }
import ../rules/mineral { weight_of }

pub type Mood = calm | good | bad
pub data Advice { mood: Mood, text: Text }

pub fn Advice.new(mood: Mood, text: Str) -> Advice { Advice { mood, text } }

pub fn advise(game: Game) -> Advice {
  if game.ending() is some(ending) {
    return Advice(if ending == :hatched { :good } else { :bad }, epitaph(game, ending))
  }

  if game.hint() is some(move) and not game.hinted_letters().is_empty() {
    return Advice(:calm, "Try {move.word}. Catch the glowing {game.hinted_letters()[..1]} next.")
  }

  spelled = "{game.word()[game.shed()..]}{game.loose()}"
  length = game.larva.length()
  match game.draft {
    :bare => Advice(:calm, "Catch stones to turn {game.word()} into a word of {length}+ letters.")
    :ready(move) => advise_binding(game, move)
    :begun(_, count) =>
      Advice(:calm, "{spelled}… begins {count.with_noun("word", "words")}. Keep catching.")
    :too_short(move) => Advice(:bad, "{move.word} is too short. The larva needs {length} letters.")
    :nonsense => {
      remedy = if game.trim > 0 { "Let a stone go, or trim less." } else { "Let a stone go." }
      Advice(:bad, "The larva knows no word that fits {spelled}… {remedy}")
    }
  }
}

fn advise_binding(game: Game, move: Move) -> Advice {
  if game.is_dead_end(move) {
    return Advice(:bad, "{move.word} is a dead end. No words lead from it to hatching.")
  }

  weighs = "{move.word} weighs {weight_of(move.word)}"
  if game.would_lose_anchor(move) {
    return Advice(:bad, "{weighs}. Binding it brings a flood that needs {game.floods.demand}.")
  }

  if game.larva.tube.has_been(move.word) {
    return Advice(:calm, "{weighs}. You've worn it before, so it gives no growth or points.")
  }

  if game.is_hinted {
    return Advice(:good, "{weighs}. After a hint, it scores nothing.")
  }

  Advice(:good, "{weighs} and scores {game.points_for(move)}. Bind it, or keep catching.")
}

pub fn epitaph(game: Game, ending: Ending) -> Text {
  match ending {
    :hatched => "A caddisfly takes wing, and leaves {game.word()} on the stream bed."
    :swept_away =>
      "{game.word()} weighed {game.weight()}, and the flood demanded {game.floods.demand - 1}."
    :walled_in => "No word of {game.larva.length()} or more letters carries on from {game.word()}."
  }
}
