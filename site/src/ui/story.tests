import ../rules/joining { Move }
import ../rules/top_words { Scored }

fn scored(word: Str, points: Int) -> Scored { Scored { move: Move { shed: 0, word }, points } }

test "a mark goes by the points, whichever word scored them" {
  top = scored("SCARECROW", 104)
  expect [0, 1, 103, 104, 112].map(points => mark(Comparison {
    bound: scored("OTHER", points),
    top,
  })) == ["⬜", "🟨", "🟨", "🟩", "🟩"]
}

test "where there's no top word, nothing matches it" {
  expect [0, 40].map(points => mark(Comparison { bound: scored("STORKS", points), top: none }))
    == ["⬜", "🟨"]
}
