import ../words/english { built_in_words }
import ./game { Game }
import ./planner { moves_from }
import ./playing { build }

const all_words = built_in_words()

fn after_first(days: Int) -> Date {
  first_date.plus_days(days) else panic("there's no such date")
}

// Every date has the word and the gem of one of these.
fn one_round() -> List<Date> { first_date.through(after_first(words.size - 1)) }

test "1 March 2027 has SCAR and E, and a par of 880" {
  date = Date { year: 2027, month: 3, day: 1 }
  expect word_of(date) == "SCAR" and gem_of(date) == 'E' and par_of(all_words, date).score() == 880
}

test "any date has the word and the gem of a day in the first round" (date: Date) {
  expect one_round().any(it => word_of(it) == word_of(date) and gem_of(it) == gem_of(date))
}

test "each day's word has four or five letters, and 20 continuations or more" {
  for date in one_round() {
    word = word_of(date)
    expect all_words.has(word) and 4 <= word.size <= 5
    expect Set.of(moves_from(all_words, word, "", 3).map(move => move.word)).size >= 20
  }
}

test "no word comes twice in 365 days, and no gem is a rare letter or yesterday's" {
  dates = after_first(-400).through(after_first(800))
  for i in 365..dates.size {
    expect not dates[i - 365..i].any(earlier => word_of(earlier) == word_of(dates[i]))
    expect gem_of(dates[i]) != gem_of(dates[i - 1]) and not "JQXZ".has(gem_of(dates[i]))
  }
}

test "on every date, par hatches the larva with three anchors" {
  set_time_limit(120s)
  for date in one_round() {
    par = par_of(all_words, date)
    expect par.has_hatched() and par.floods.anchors == 3
  }
}

test "on every date, par can be scored with stones from the stream" {
  set_time_limit(120s)
  for seed, date in one_round() {
    par = par_of(all_words, date)
    var game = Game.resume(daily_beginning(all_words, date), none, seed)
    for move in par.life.cases[1..] {
      _ = build(edit game, move.shed, copy move.added_to(game.word()))
    }

    expect game.ending() == :hatched and game.floods.anchors == 3 and game.score() == par.score()
  }
}
