import ../rules/course { Course }
import ../rules/floods { Water }
import ../rules/playing { roam, roam_from, type_letters }
import ../words/english { built_in_words }

const all_words = built_in_words()

test "the advice says that the hint is too light just when it is, unless it hatches the larva" {
  set_time_limit(120s)
  roam(each(Water.pool, :torrent), each(0..30), game => {
    text = advise(game).text
    (weight, demand) = (weight_of(game.hint()?.word else ""), game.floods.demand)
    if game.hint() is some(hint) and weight < demand and game.course.life.growth_after(hint) < 48 {
      expect text.contains(hint.word)
      expect text.contains("too light: it weighs {weight}, and {demand} is needed.")
    } else {
      expect not text.contains("too light")
    }

    if not game.hinted_letters().is_empty() {
      expect text.ends_with("Catch the glowing {game.hinted_letters()[..1]} next.")
    }
  })
}

test "the advice says that the larva will be swept away just when binding would do that" {
  set_time_limit(120s)
  roam(each(Water.pool, :torrent), each(0..30), game => {
    var bound = copy game
    _ = bound.bind()
    text = advise(game).text
    if bound.ending() == :swept_away {
      expect text.contains(bound.word()) and text.contains("the larva will be swept away")
      if not game.hinted_letters().is_empty() { expect text.starts_with("If you bind") }
    } else {
      expect not text.contains("swept away")
    }
  })
}

test "the advice runs the case and its stones together only as a word, or the start of one" {
  set_time_limit(120s)
  roam(:pool, each(0..30), game => {
    if game.loose().is_empty() { return }
    (kept, text) = (game.word()[game.shed()..], advise(game).text)
    spelled = "{kept}{game.loose()}"
    if game.mouth.draft == :nonsense {
      expect text.contains(" {kept} + {game.loose()}. Words have ten letters at most.")
      expect not text.contains(spelled)
    } else {
      expect not game.larva.vocabulary.starting_with(spelled).is_empty()
    }
  })
}

test "the advice says that a word scores double just when it does" {
  set_time_limit(120s)
  seed = each(0..15)
  roam_from(Game.resume(Course(all_words, "SCAR", :pool, gem: 'E'), none, seed), seed, game => {
    var bound = copy game
    _ = bound.bind()
    is_doubled = bound.course.points > game.course.points and game.loose().has('E')
    expect advise(game).text.contains("The gem makes it score double.") == is_doubled
  })
}

test "the advice says the same of outlines as of stones, and then names the awaited letter" {
  set_time_limit(120s)
  roam(:pool, each(0..10), game => {
    if game.loose().is_empty() { return }
    var typed = copy game
    typed.keep_loose(0)
    type_letters(edit typed, game.loose())
    (text, awaited) = advise(typed).text.cut_text(" Waiting for ")
    expect awaited is some(it) and it.ends_with(" {game.loose()[..1]}.")
    expect text
      == advise(game).text
        .trim_suffix(" Bind it, or keep catching.")
        .replace("Keep catching", "Keep typing")
        .replace("Catch the glowing", "Type")
        .replace("Let a stone go", "Let a letter go")
  })
}
