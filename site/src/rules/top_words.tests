import ../words/english { built_in_words }
import ../words/vocabulary { Vocabulary }
import ./floods { Water }
import ./playing { course_through, roam }
import ./tube { Letter }

const all_words = built_in_words()

fn described(scored: Scored?) -> Text {
  if scored is some(it) { "{it.move.word} {it.points}" } else { "none" }
}

test "par's words for SCAR and E pass over a dead end, and settle a tie by the alphabet" {
  start = Course(all_words, "SCAR", :pool, gem: 'E')
  par = follow_top_words(start)
  expect par.has_hatched() and par.floods.anchors == 3 and par.score() == 880
  expect compare_with_top_words(par).map(it => described(it.bound)) == [
    "SCARECROW 104", "CROWDED 96", "DEDUCTIBLE 84", "BLEMISHED 78", "HEDGEHOG 78", "OGLING 16",
    "LINGERING 88", "RINGLEADER 96", "DERIVATIVE 90",
  ]

  scarecrows = Move { shed: 0, word: "SCARECROWS" }
  expect start.points_for(scarecrows) == 112 and start.is_dead_end(scarecrows)
  blemished = course_through(start, "SCARECROW CROWDED DEDUCTIBLE BLEMISHED")
  expect blemished.points_for(Move { shed: 6, word: "HEDGEROW" }) == 78
}

test "the top word takes no notice of a hint, and only the daily's has a gem" {
  (gem, top): (Letter?, Str) = each(('E', "SCARECROW 104"), (none, "SCARECROW 52"))
  var course = Course(all_words, "SCAR", :pool, gem: gem)
  course.follow(Binding { move: Move { shed: 0, word: "SCARE" }, is_hinted: true })
  expect compare_with_top_words(course).map(it => (described(it.bound), described(it.top)))
    == [("SCARE 0", top)]
}

test "there's no top word where every word is a dead end" {
  expect top_word(Course(Vocabulary(["CARE", "AREA", "EASY"]), "SCAR", :brook)) is none
}

test "the points of the words that were bound add up to the score" {
  set_time_limit(120s)
  roam(each(Water.pool, :torrent), each(0..4), game => {
    if not game.loose().is_empty() { return }
    expect compare_with_top_words(game.course).sum(it => it.bound.points) == game.score()
  })
}
