// The sentences under the stream, which say where the player stands.
import ../rules/game { Ending, Game }
import ../rules/joining { Move }
import ../rules/mineral { weight_of }
import ../words/vocabulary { longest_word }

pub const length_limit = "Words have ten letters at most."
expect longest_word == 10

const swept_away = "the larva will be swept away."

pub type Mood = calm | good | bad
pub data Advice { mood: Mood, text: Text }

pub fn Advice.new(mood: Mood, text: Str) -> Advice { Advice { mood, text } }

// The one thing that the advice is mainly about.
type Topic =
  | hint(Move)
  | sweeps_away(Move)
  | dead_end(Move)
  | loses_anchor(Move)
  | worn(Move)
  | hinted(Move)
  | scores(Move)
  | bare
  | begun(word_count: Int)
  | too_short(Move)
  | nonsense

// What's said of a topic. Any sentence may be empty.
data Wording { mood: Mood, weight: Text = "", main: Text, light_hint: Text = "", prompt: Text = "" }

pub fn advise(game: Game) -> Advice {
  if game.ending() is some(ending) {
    return Advice(if ending == :hatched { :good } else { :bad }, epitaph(game, ending))
  }

  topic = topic_of(game)
  var wording = wording_of(game, topic)
  wording.warn_of_light_hint(game, topic)
  sentences = [
    wording.weight,
    wording.main,
    wording.light_hint,
    about_gem(game),
    wording.prompt,
    about_outlines(game),
  ]

  Advice(wording.mood, sentences.filter(it => not it.is_empty()).join(" "))
}

// The first that applies wins.
fn topic_of(game: Game) -> Topic {
  if game.hint() is some(hint) and not game.hinted_letters().is_empty() { return :hint(hint) }
  match game.mouth.draft {
    :ready(move) if game.would_be_swept_away() => :sweeps_away(move)
    :ready(move) if game.is_dead_end(move) => :dead_end(move)
    :ready(move) if game.course.would_lose_anchor(move) => :loses_anchor(move)
    :ready(move) if game.course.life.has_worn(move.word) => :worn(move)
    :ready(move) if game.is_hinted => :hinted(move)
    :ready(move) => :scores(move)
    :bare => :bare
    :begun(_, word_count) => :begun(word_count)
    :too_short(move) => :too_short(move)
    :nonsense => :nonsense
  }
}

fn wording_of(game: Game, topic: Topic) -> Wording {
  (kept, letters) = (game.word()[game.shed()..], game.mouth.letters)
  length = game.larva.length()
  flood = "Binding it brings a flood that needs {game.floods.demand}"
  match topic {
    :hint(hint) => word_hint(game, hint)
    :sweeps_away(move) => weigh(:bad, move, "{flood}, and {swept_away}")
    :dead_end(move) => say(:bad, "{move.word} is a dead end. No words lead from it to hatching.")
    :loses_anchor(move) => weigh(:bad, move, "{flood}.")
    :worn(move) => weigh(:calm, move, "You've worn it before, so it gives no growth or points.")
    :hinted(move) => weigh(:good, move, "After a hint, it scores nothing.")
    :scores(move) => say(
      :good,
      "{move.word} weighs {weight_of(move.word)} and scores {game.points_for(move)}.",
      prompt: if game.has_outlines() { "" } else { "Bind it, or keep catching." },
    )
    :bare => say(:calm, "Catch stones to turn {game.word()} into a word of {length}+ letters.")
    :begun(count) => {
      go_on = if game.has_outlines() { "Keep typing." } else { "Keep catching." }
      say(:calm, "{kept}{letters}… begins {count.with_noun("word", "words")}. {go_on}")
    }
    :too_short(move) => say(:bad, "{move.word} is too short. The larva needs {length} letters.")
    :nonsense => {
      let_go = if game.has_outlines() { "Let a letter go" } else { "Let a stone go" }
      remedy = if game.mouth.trim > 0 { "{let_go}, or trim less." } else { "{let_go}." }
      say(:bad, "No known word fits {kept} + {letters}. {length_limit} {remedy}")
    }
  }
}

fn say(mood: Mood, main: Str, prompt: Str = "") -> Wording { Wording { mood, main, prompt } }

fn weigh(mood: Mood, move: Move, main: Str) -> Wording {
  Wording { mood, weight: "{move.word} weighs {weight_of(move.word)}.", main }
}

fn word_hint(game: Game, hint: Move) -> Wording {
  verb = if game.has_outlines() { "Type" } else { "Catch the glowing" }
  prompt = "{verb} {game.hinted_letters()[..1]} next."

  // The stones may finish a shorter word on the way to the hinted one.
  if game.mouth.draft is :ready(move) and game.would_be_swept_away() {
    say(:bad, "If you bind {move.word}, {swept_away} Try {hint.word}.", prompt: prompt)
  } else {
    say(:calm, "Try {hint.word}.", prompt: prompt)
  }
}

fn Wording.warn_of_light_hint(edit self, game: Game, topic: Topic) {
  hint = game.hint() else return
  if not game.is_too_light(hint) { return }
  too_light = "too light: it weighs {weight_of(hint.word)}, and {game.floods.demand} is needed."

  // The hint stands, and so does its warning, while the letters stray from it.
  if topic is not :hint(_) and game.mouth.draft != :ready(hint) {
    @light_hint = "The hint, {hint.word}, is {too_light}"
    return
  }

  @mood = :bad
  match topic {
    :hint(_) => @light_hint = "It's {too_light}"
    :dead_end(_) => @light_hint = "It's also {too_light}"
    else => @weight = "{hint.word} is {too_light}"
  }
}

fn about_gem(game: Game) -> Str {
  :ready(move) = game.mouth.draft else return ""
  is_doubled = game.course.adds_gem(move) and game.points_for(move) > 0
  if is_doubled { "The gem makes it score double." } else { "" }
}

fn about_outlines(game: Game) -> Text {
  letter = game.awaited() else return ""
  article = if "AEFHILMNORSX".bytes.has(letter) { "an" } else { "a" }
  purpose = if game.mouth.waiting is some(move) { ", to bind {move.word}" } else { "" }
  "Waiting for {article} {Char(letter)}{purpose}."
}

pub fn epitaph(game: Game, ending: Ending) -> Text {
  match ending {
    :hatched => "A caddisfly takes wing, and leaves {game.word()} on the stream bed."
    :swept_away =>
      "{game.word()} weighed {game.weight()}, and the flood demanded {game.floods.demand - 1}."
    :walled_in => "No word of {game.larva.length()} or more letters carries on from {game.word()}."
    :gave_up => "The larva stays in {game.word()}, and won't hatch."
  }
}
