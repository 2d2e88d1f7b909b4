// The end of a life, with every case that it wore.
import widgets/dialog
import ../rules/course { points_per_anchor }
import ../rules/game { Ending }
import ../rules/top_words { compare_with_top_words }
import ./advice { epitaph }
import ./commands { ignore_held_key }
import ./comparison { ComparisonTable }
import ./diary
import ./lineage { Lineage }
import ./records { best_score }
import ./session
import ./story { daily_story, headline, story }
import ./today

pub view Results(ending: Ending) {
  live game = session.game
  live comparisons = compare_with_top_words(@game.course)
  var copy_label = "Copy the story"

  fn copy_story() {
    text = if session.daily is some(daily) {
      daily_story(@game, ending, daily)
    } else {
      story(@game, ending)
    }

    is_copied = await Clipboard.write(text)
    @copy_label = if is_copied { "Copied" } else { "Couldn't copy" }
  }

  <dialog.AlertDialog
    aria-label={headline(ending)}
    on.close={session.show_title()}
    on.keydown={ignore_held_key(event)}
  >
    <div class="results">
      <h2>{headline(ending)}</h2>
      <p>{epitaph(@game, ending)}</p>
      <div class="cases"><Lineage cases={@game.larva.tube.cases}/></div>
      <p class="total">
        <b>{@game.score()}</b>" points"
        if ending == :hatched {
          ", with {@game.floods.anchors * points_per_anchor} for anchors"
        }
      </p>
      if session.daily is some(daily) {
        <p class="standing">
          "Par is {daily.par.score()}. Your streak is {today.streak.with_noun("day", "days")}."
        </p>
        if diary.is_unsaved(daily.date) { <p class="unsaved">{diary.unsaved_warning}</p> }
      } else {
        <p>"Your best in the {@game.floods.water.name} is {best_score(@game.floods.water)}."</p>
      }
      <div class="row">
        if session.daily is none {
          <button class="primary" autofocus on.click={session.start(@game.floods.water)}>
            "Play again"
          </button>
          <button on.click={session.show_title()}>"Change water"</button>
        } else {
          <button class="primary" autofocus on.click={session.show_title()}>
            "Back to the title"
          </button>
        }
        <button on.click={await copy_story()}>{@copy_label}</button>
      </div>
      if not @comparisons.is_empty() { <ComparisonTable comparisons={@comparisons}/> }
      if session.daily is some(daily) {
        <h3>"Par's words"</h3>
        <div class="cases par"><Lineage cases={daily.par.life.cases}/></div>
      }
    </div>
  </dialog.AlertDialog>
}
