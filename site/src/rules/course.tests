import ../words/english { built_in_words }
import ./playing { roam }

const all_words = built_in_words()

fn points_along(gem: Letter?, moves: [(Size, Str)]) -> List<Int> {
  var course = Course(all_words, "SCAR", :pool, gem: gem), points = List<Int>()
  for (shed, word) in moves {
    before = course.points
    course.follow(Binding { move: Move { shed, word }, is_hinted: false })
    points.push(course.points - before)
  }

  points
}

test "a word scores double if it adds the gem, and not if it only keeps one" {
  moves: List<(Size, Str)> = [(0, "SCARE"), (0, "SCARED"), (4, "EDGE")]
  expect points_along('E', moves) == [48, 40, 24]
  expect points_along('D', moves) == [24, 80, 12]
  expect points_along(none, moves) == [24, 40, 12]
}

test "two gems double a word only once" { expect points_along('E', [(1, "CAREER")]) == [42] }

test "a hinted or worn word scores nothing, even with the gem" {
  expect points_along('E', [(2, "AREA"), (1, "REAR"), (2, "AREA")]) == [16, 12, 0]
  course = Course(all_words, "SCAR", :pool, gem: 'E')
  expect course.points_for(Move { shed: 0, word: "SCARE" }, is_hinted: true) == 0
}

test "a game's course has its cases, its growth and the pool's floods" {
  set_time_limit(120s)
  roam(:pool, each(0..10), game => {
    expect game.course.life.cases == game.larva.tube.cases
      and game.course.life.growth == game.larva.growth
    expect game.course.floods == game.floods and game.course.is_over() == game.is_over()
  })
}
