// The sentence under the stream, which says where the player stands.
import ../rules/game { Ending, Game }
import ../rules/joining { Move }
import ../rules/mineral { weight_of }
import ../words/vocabulary { longest_word }

pub const length_limit = "Words have ten letters at most."
expect longest_word == 10

const swept_away = "the larva will be swept away."

pub type Mood = calm | good | bad
pub data Advice { mood: Mood, text: Text }

pub fn Advice.new(mood: Mood, text: Str) -> Advice { Advice { mood, text } }

pub fn advise(game: Game) -> Advice {
  if game.ending() is some(ending) {
    return Advice(if ending == :hatched { :good } else { :bad }, epitaph(game, ending))
  }

  advice = advise_building(game)
  letter = game.awaited() else return advice
  article = if "AEFHILMNORSX".bytes.has(letter) { "an" } else { "a" }
  purpose = if game.mouth.waiting is some(move) { ", to bind {move.word}" } else { "" }
  Advice(advice.mood, "{advice.text} Waiting for {article} {Char(letter)}{purpose}.")
}

fn advise_building(game: Game) -> Advice {
  hint = game.hint() else return advise_draft(game)
  if not game.hinted_letters().is_empty() { return advise_hint(game, hint) }
  advice = advise_draft(game)
  if not game.is_too_light(hint) { return advice }
  if game.mouth.draft == :ready(hint) { return Advice(:bad, advice.text) }

  // The hint stands, and so does its warning, while the stones stray from it.
  Advice(advice.mood, "{advice.text} The hint, {hint.word}, is {too_light(game, hint)}")
}

fn too_light(game: Game, hint: Move) -> Text {
  "too light: it weighs {weight_of(hint.word)}, and {game.floods.demand} is needed."
}

fn advise_hint(game: Game, hint: Move) -> Advice {
  var advice = Advice(:calm, "Try {hint.word}.")
  if game.is_too_light(hint) {
    advice = Advice(:bad, "{advice.text} It's {too_light(game, hint)}")
  }

  // The stones may finish a shorter word on the way to the hinted one.
  if game.mouth.draft is :ready(move) and game.would_be_swept_away() {
    advice = Advice(:bad, "If you bind {move.word}, {swept_away} {advice.text}")
  }

  verb = if game.has_outlines() { "Type" } else { "Catch the glowing" }
  Advice(advice.mood, "{advice.text} {verb} {game.hinted_letters()[..1]} next.")
}

fn advise_draft(game: Game) -> Advice {
  (kept, letters) = (game.word()[game.shed()..], game.mouth.letters)
  length = game.larva.length()
  match game.mouth.draft {
    :bare => Advice(:calm, "Catch stones to turn {game.word()} into a word of {length}+ letters.")
    :ready(move) => advise_binding(game, move)
    :begun(_, count) => {
      prompt = if game.has_outlines() { "Keep typing." } else { "Keep catching." }
      Advice(:calm, "{kept}{letters}… begins {count.with_noun("word", "words")}. {prompt}")
    }
    :too_short(move) => Advice(:bad, "{move.word} is too short. The larva needs {length} letters.")
    :nonsense => {
      let_go = if game.has_outlines() { "Let a letter go" } else { "Let a stone go" }
      remedy = if game.mouth.trim > 0 { "{let_go}, or trim less." } else { "{let_go}." }
      Advice(:bad, "No known word fits {kept} + {letters}. {length_limit} {remedy}")
    }
  }
}

fn advise_binding(game: Game, move: Move) -> Advice {
  is_light_hint = game.hint() == move and game.is_too_light(move)
  weighs = "{move.word} weighs {weight_of(move.word)}"
  opening = if is_light_hint { "{move.word} is {too_light(game, move)}" } else { "{weighs}." }
  flood = "Binding it brings a flood that needs {game.floods.demand}"
  gem = if game.course.adds_gem(move) and game.points_for(move) > 0 {
    " The gem makes it score double."
  } else {
    ""
  }

  if game.would_be_swept_away() {
    return Advice(:bad, "{opening} {flood}, and {swept_away}{gem}")
  }

  if game.is_dead_end(move) {
    also = if is_light_hint { " It's also {too_light(game, move)}" } else { "" }
    return Advice(:bad, "{move.word} is a dead end. No words lead from it to hatching.{also}{gem}")
  }

  if game.course.would_lose_anchor(move) { return Advice(:bad, "{opening} {flood}.{gem}") }

  if game.course.life.has_worn(move.word) {
    return Advice(:calm, "{opening} You've worn it before, so it gives no growth or points.")
  }

  if game.is_hinted {
    return Advice(:good, "{opening} After a hint, it scores nothing.")
  }

  prompt = if game.has_outlines() { "" } else { " Bind it, or keep catching." }
  Advice(:good, "{weighs} and scores {game.points_for(move)}.{gem}{prompt}")
}

pub fn epitaph(game: Game, ending: Ending) -> Text {
  match ending {
    :hatched => "A caddisfly takes wing, and leaves {game.word()} on the stream bed."
    :swept_away =>
      "{game.word()} weighed {game.weight()}, and the flood demanded {game.floods.demand - 1}."
    :walled_in => "No word of {game.larva.length()} or more letters carries on from {game.word()}."
    :gave_up => "The larva stays in {game.word()}, and won't hatch."
  }
}
