// The wording of every question that comes before a step that can't be taken back.
import ../rules/game { Game }
import ../rules/joining { Move }

pub data Question { title: Text, detail: Text, accept: Text, decline: Text = "Keep this game" }

// Only the gravest question is asked, and most words need none.
pub fn about_binding(game: Game, move: Move) -> Question? {
  if game.would_be_swept_away() {
    return bind_anyway(
      "Bind and be swept away?",
      "{move.word} is too light for the flood that it brings, and this is your last anchor.",
    )
  }

  if game.is_dead_end(move) {
    return bind_anyway("Bind a dead end?", "No words lead from {move.word} to hatching.")
  }

  reason = match try game.mouth.doubt() {
    :refused_letter =>
      "A letter that you typed didn't fit at the mouth, so this may not be the word that you meant."
    :typed_on => "You typed on before your last word was bound, so two words may have run together."
  }

  bind_anyway("Bind {move.word}?", reason)
}

fn bind_anyway(title: Str, detail: Str) -> Question {
  Question { title, detail, accept: "Bind it anyway", decline: "Keep building" }
}

pub fn about_giving_up(game: Game, is_daily: Bool) -> Question {
  detail = if is_daily {
    "This is the day's only try. It will end with your {game.score()} points."
  } else {
    "Your {game.score()} points will count toward your best in the {game.floods.water.name}."
  }

  Question { title: "Give up this game?", detail, accept: "End the game" }
}

pub const about_leaving = Question {
  title: "Leave this game for good?",
  detail: "Its day is over, so you can't come back to this game, and it can't be continued.",
  accept: "Leave for good",
}
