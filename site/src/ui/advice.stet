// The sentence under the stream, which says where the player stands.
import ../rules/game { Ending, Game }
import ../rules/joining { Move }
import ../rules/mineral { weight_of }

pub type Mood = calm | good | bad
pub data Advice { mood: Mood, text: Text }

pub fn Advice.new(mood: Mood, text: Str) -> Advice { Advice { mood, text } }

pub fn advise(game: Game) -> Advice {
  if game.ending() is some(ending) {
    return Advice(if ending == :hatched { :good } else { :bad }, epitaph(game, ending))
  }

  hint = game.hint() else return advise_draft(game)
  if not game.hinted_letters().is_empty() { return advise_hint(game, hint) }

  // The hint stands, and so does its warning, while the stones stray from it.
  advice = advise_draft(game)
  if game.draft == :ready(hint) or not game.is_too_light(hint) { return advice }
  Advice(advice.mood, "{advice.text} The hint, {hint.word}, is {too_light(game, hint)}")
}

fn too_light(game: Game, hint: Move) -> Text {
  "too light: it weighs {weight_of(hint.word)}, and {game.floods.demand} is needed."
}

fn advise_hint(game: Game, hint: Move) -> Advice {
  next = "Catch the glowing {game.hinted_letters()[..1]} next."
  if game.is_too_light(hint) {
    return Advice(:bad, "Try {hint.word}. It's {too_light(game, hint)} {next}")
  }

  Advice(:calm, "Try {hint.word}. {next}")
}

fn advise_draft(game: Game) -> Advice {
  spelled = "{game.word()[game.shed()..]}{game.loose()}"
  length = game.larva.length()
  match game.draft {
    :bare => Advice(:calm, "Catch stones to turn {game.word()} into a word of {length}+ letters.")
    :ready(move) => advise_binding(game, move)
    :begun(_, count) =>
      Advice(:calm, "{spelled}… begins {count.with_noun("word", "words")}. Keep catching.")
    :too_short(move) => Advice(:bad, "{move.word} is too short. The larva needs {length} letters.")
    :nonsense => {
      remedy = if game.trim > 0 { "Let a stone go, or trim less." } else { "Let a stone go." }
      Advice(:bad, "The larva knows no word that fits {spelled}… {remedy}")
    }
  }
}

fn advise_binding(game: Game, move: Move) -> Advice {
  is_light_hint = game.hint() == move and game.is_too_light(move)
  if game.is_dead_end(move) {
    also = if is_light_hint { " It's also {too_light(game, move)}" } else { "" }
    return Advice(:bad, "{move.word} is a dead end. No words lead from it to hatching.{also}")
  }

  if is_light_hint {
    outlook = if game.would_lose_anchor(move) {
      "Binding it brings the flood."
    } else {
      "After a hint, it scores nothing."
    }

    return Advice(:bad, "{move.word} is {too_light(game, move)} {outlook}")
  }

  weighs = "{move.word} weighs {weight_of(move.word)}"
  if game.would_lose_anchor(move) {
    return Advice(:bad, "{weighs}. Binding it brings a flood that needs {game.floods.demand}.")
  }

  if game.larva.tube.has_been(move.word) {
    return Advice(:calm, "{weighs}. You've worn it before, so it gives no growth or points.")
  }

  if game.is_hinted {
    return Advice(:good, "{weighs}. After a hint, it scores nothing.")
  }

  Advice(:good, "{weighs} and scores {game.points_for(move)}. Bind it, or keep catching.")
}

pub fn epitaph(game: Game, ending: Ending) -> Text {
  match ending {
    :hatched => "A caddisfly takes wing, and leaves {game.word()} on the stream bed."
    :swept_away =>
      "{game.word()} weighed {game.weight()}, and the flood demanded {game.floods.demand - 1}."
    :walled_in => "No word of {game.larva.length()} or more letters carries on from {game.word()}."
  }
}
