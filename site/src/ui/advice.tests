import ../rules/course { Course }
import ../rules/floods { Water }
import ../rules/playing { catch_letters, course_through, roam, roam_from, type_letters }
import ../words/english { built_in_words }
import ../words/vocabulary { Vocabulary }

const all_words = built_in_words()

test "the advice says that the hint is too light just when it is, unless it hatches the larva" {
  set_time_limit(120s)
  roam(each(Water.pool, :torrent), each(0..30), game => {
    text = advise(game).text
    (weight, demand) = (weight_of(game.hint()?.word else ""), game.floods.demand)
    if game.hint() is some(hint) and weight < demand and game.course.life.growth_after(hint) < 48 {
      expect text.contains(hint.word)
      expect text.contains("too light: it weighs {weight}, and {demand} is needed.")
    } else {
      expect not text.contains("too light")
    }

    if not game.hinted_letters().is_empty() {
      expect text.ends_with("Catch the glowing {game.hinted_letters()[..1]} next.")
    }
  })
}

test "the advice says that the larva will be swept away just when binding would do that" {
  set_time_limit(120s)
  roam(each(Water.pool, :torrent), each(0..30), game => {
    var bound = copy game
    _ = bound.bind()
    text = advise(game).text
    if bound.ending() == :swept_away {
      expect text.contains(bound.word()) and text.contains("the larva will be swept away")
      if not game.hinted_letters().is_empty() { expect text.starts_with("If you bind") }
    } else {
      expect not text.contains("swept away")
    }
  })
}

test "the advice runs the case and its stones together only as a word, or the start of one" {
  set_time_limit(120s)
  roam(:pool, each(0..30), game => {
    if game.loose().is_empty() { return }
    (kept, text) = (game.word()[game.shed()..], advise(game).text)
    spelled = "{kept}{game.loose()}"
    if game.mouth.draft == :nonsense {
      expect text.contains(" {kept} + {game.loose()}. Words have ten letters at most.")
      expect not text.contains(spelled)
    } else {
      expect not game.larva.vocabulary.starting_with(spelled).is_empty()
    }
  })
}

test "the advice says that a word scores double just when it does" {
  set_time_limit(120s)
  seed = each(0..15)
  roam_from(Game.resume(Course(all_words, "SCAR", :pool, gem: 'E'), none, seed), seed, game => {
    var bound = copy game
    _ = bound.bind()
    is_doubled = bound.course.points > game.course.points and game.loose().has('E')
    expect advise(game).text.contains("The gem makes it score double.") == is_doubled
  })
}

test "the advice says the same of outlines as of stones, and then names the awaited letter" {
  set_time_limit(120s)
  roam(:pool, each(0..10), game => {
    if game.loose().is_empty() { return }
    var typed = copy game
    typed.keep_loose(0)
    type_letters(edit typed, game.loose())
    (text, awaited) = advise(typed).text.cut_text(" Waiting for ")
    expect awaited is some(it) and it.ends_with(" {game.loose()[..1]}.")
    expect text
      == advise(game).text
        .trim_suffix(" Bind it, or keep catching.")
        .replace("Keep catching", "Keep typing")
        .replace("Catch the glowing", "Type")
        .replace("Let a stone go", "Let a letter go")
  })
}

// Plays through `words`, is given the hint, and catches the letters.
fn advice_after(water: Water, words: Str, hint: Move, letters: Str) -> Advice {
  var game = Game.resume(course_through(Course(all_words, "SCAR", water), words), hint, 1)
  catch_letters(edit game, letters)
  advise(game)
}

test "the warning about a light hint is worded to suit the rest of the advice" {
  area = Move { shed: 2, word: "AREA" }
  light = "too light: it weighs 4, and 6 is needed."
  expect advice_after(:brook, "", area, "E")
    == Advice(:bad, "Try AREA. It's {light} Catch the glowing A next.")
  expect advice_after(:brook, "", area, "M")
    == Advice(:good, "ARM weighs 4. After a hint, it scores nothing. The hint, AREA, is {light}")
  expect advice_after(:brook, "", area, "EA")
    == Advice(:bad, "AREA is {light} After a hint, it scores nothing.")
  expect advice_after(:brook, "AREA REAR", area, "EA")
    == Advice(:bad, "AREA is {light} You've worn it before, so it gives no growth or points.")
  expect advice_after(:pool, "SCARE", area, "A")
    == Advice(:bad, "AREA is {light} Binding it brings a flood that needs 6.")
}

test "a light hint that's a dead end is called that first" {
  var game = Game(Vocabulary(["ARE"]), "SCAR", :brook, 1)
  game.take_hint()
  catch_letters(edit game, "E")
  expect advise(game) == Advice(
    :bad,
    "ARE is a dead end. No words lead from it to hatching. It's also too light: it weighs 3, and 6 is needed.",
  )
}

test "on the last anchor, the advice warns of a hinted word, and of one on the way to it" {
  to_last_anchor = "SCARE RENT RENTS TSAR AREA"
  expect advice_after(:pool, to_last_anchor, Move { shed: 1, word: "REAL" }, "L") == Advice(
    :bad,
    "REAL is too light: it weighs 4, and 8 is needed. Binding it brings a flood that needs 8, and the larva will be swept away.",
  )
  expect advice_after(:pool, to_last_anchor, Move { shed: 1, word: "REALLY" }, "L") == Advice(
    :bad,
    "If you bind REAL, the larva will be swept away. Try REALLY. Catch the glowing L next.",
  )
}
