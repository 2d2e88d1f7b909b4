// The end of a life, with every case that it wore.
import widgets/dialog
import ../rules/course { points_per_anchor }
import ../rules/game { Ending, Game }
import ../rules/top_words { compare_with_top_words }
import ./advice { epitaph }
import ./commands { ignore_held_key }
import ./comparison { ComparisonTable }
import ./lineage { Lineage }
import ./records { best_score }
import ./session

table headline(ending: Ending) -> Str {
  :hatched    => "You hatched!"
  :swept_away => "Swept away"
  :walled_in  => "Walled in"
  :gave_up    => "Gave up"
}

fn story(game: Game, ending: Ending) -> Text {
  """
    The Caddis Case ({game.floods.water.title}, {game.score()} points): {headline(ending)}
    {game.larva.tube.cases.map(case => case.word).join(" → ")}
    """
}

pub view Results(ending: Ending) {
  live game = session.game
  live comparisons = compare_with_top_words(@game.course)
  var copy_label = "Copy the story"

  fn copy_story() {
    is_copied = await Clipboard.write(story(@game, ending))
    @copy_label = if is_copied { "Copied" } else { "Couldn't copy" }
  }

  <dialog.AlertDialog
    aria-label={headline(ending)}
    on.close={session.show_title()}
    on.keydown={ignore_held_key(event)}
  >
    <div class="results">
      <h2>{headline(ending)}</h2>
      <p>{epitaph(@game, ending)}</p>
      <div class="cases"><Lineage cases={@game.larva.tube.cases}/></div>
      <p class="total">
        <b>{@game.score()}</b>" points"
        if ending == :hatched {
          ", with {@game.floods.anchors * points_per_anchor} for anchors"
        }
      </p>
      <p>"Your best in the {@game.floods.water.name} is {best_score(@game.floods.water)}."</p>
      <div class="row">
        <button class="primary" autofocus on.click={session.start(@game.floods.water)}>
          "Play again"
        </button>
        <button on.click={session.show_title()}>"Change water"</button>
        <button on.click={await copy_story()}>{@copy_label}</button>
      </div>
      if not @comparisons.is_empty() { <ComparisonTable comparisons={@comparisons}/> }
    </div>
  </dialog.AlertDialog>
}
