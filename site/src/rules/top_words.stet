// The best that could have been built: the top word at each case, and par.
import ./course { Binding, Course }
import ./joining { Move }
import ./planner { moves_from }

pub data Scored { move: Move, points: Int }

// The new word that leads on to hatching and scores most, and keeps the anchors if any can.
pub fn top_word(course: Course) -> Scored? {
  claim if result is some(top) {
    is_new_and_legal(course, top.move)
      and top.points == course.points_for(top.move)
      and if course.is_dead_end(top.move) returns is_dead_end { not is_dead_end }
  }

  // No word that leads on is passed over for a worse one, or for none.
  claim every other: Move {
    if is_new_and_legal(course, other) {
      if course.is_dead_end(other) returns is_dead_end {
        is_dead_end or result is some(top) and not outranks(course, other, top.move)
      }
    }
  }

  var moves = moves_from(course.vocabulary, course.word(), "", course.length())
  moves.sort_by(move => (course.would_lose_anchor(move), -course.points_for(move), move.word[..]))

  // Every legal move is here, and none comes after one that it outranks.
  prove every later in 0..moves.size {
    every earlier in 0..=later { not outranks(course, moves[later], moves[earlier]) }
  }

  prove every other: Move {
    if is_new_and_legal(course, other) { moves.has(other) }
  }

  move =
    try moves.first_where(it => not course.life.has_worn(it.word) and not course.is_dead_end(it))
  Scored { move, points: course.points_for(move) }
}

spec fn is_new_and_legal(course: Course, move: Move) -> Bool {
  move.is_legal(course.word(), course.length(), course.vocabulary.words)
    and not course.life.has_worn(move.word)
}

spec fn outranks(course: Course, a: Move, b: Move) -> Bool {
  if course.would_lose_anchor(a) != course.would_lose_anchor(b) {
    return course.would_lose_anchor(b)
  }

  if course.points_for(a) != course.points_for(b) {
    return course.points_for(a) > course.points_for(b)
  }

  a.word < b.word
}

// Goes on by the top word for as long as there is one.
pub fn follow_top_words(take course: Course) -> Course {
  while not course.is_over() and top_word(course) is some(top) {
    course.follow(Binding { move: top.move, is_hinted: false })
  }

  course
}

// A word that was bound, and the top word that could have been bound instead.
pub data Comparison { bound: Scored, top: Scored? }

pub fn compare_with_top_words(course: Course) -> List<Comparison> {
  var so_far = course.beginning(), comparisons = List<Comparison>()
  for binding in course.bindings {
    points = so_far.points_for(binding.move, is_hinted: binding.is_hinted)
    comparisons.push(Comparison {
      bound: Scored { move: binding.move, points },
      top: top_word(so_far),
    })

    so_far.follow(binding)
  }

  comparisons
}
