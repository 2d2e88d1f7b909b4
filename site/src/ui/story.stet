// How a life is summed up, for the results and for sharing.
import ../rules/game { Ending, Game }
import ../rules/top_words { Comparison, compare_with_top_words }
import ./session { Daily }

pub table headline(ending: Ending) -> Str {
  :hatched    => "You hatched!"
  :swept_away => "Swept away"
  :walled_in  => "Walled in"
  :gave_up    => "Gave up"
}

pub fn story(game: Game, ending: Ending) -> Text {
  """
    The Caddis Case ({game.floods.water.title}, {game.score()} points): {headline(ending)}
    {game.larva.tube.cases.map(case => case.word).join(" → ")}
    """
}

// A friend may not have played yet, so this gives away no words.
pub fn daily_story(game: Game, ending: Ending, daily: Daily) -> Text {
  """
    The Caddis Case (Daily {daily.date}, {game.score()} points, par {daily.par.score()}): {headline(ending)}
    {compare_with_top_words(game.course).map(mark).join("")}
    """
}

fn mark(comparison: Comparison) -> Text {
  if comparison.bound.points == 0 { return "⬜" }
  if comparison.top is some(top) and comparison.bound.points >= top.points { "🟩" } else { "🟨" }
}
