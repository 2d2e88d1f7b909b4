// The advice and the buttons below the stream.
import icons { Icon }
import ../rules/draft { openings }
import ../rules/joining { least_kept }
import ./advice { advise }
import ./commands { leave_enter_to_button }
import ./notices
import ./session

// How many characters of advice fit in any window. Longer advice has a style of its own.
const room = 102
const room_above_openings = 75

pub view Controls() {
  live shown = if notices.current is some(notice) and not session.game.is_over() {
    notice
  } else {
    advise(session.game)
  }

  live has_openings = session.game.mouth.draft == :bare and not session.game.is_over()
  live is_long = @shown.text.size > (if @has_openings { room_above_openings } else { room })

  <footer>
    <div class="guidance">
      <p role="status" class="mood-{@shown.mood.name}" class.long={@is_long}>{@shown.text}</p>
      if @has_openings { <Openings/> }
    </div>
    <Buttons/>
  </footer>
}

view Openings() {
  <ul aria-label="Endings that begin words">
    for opening in openings(session.game.larva) {
      <li><b>"{opening.ending}…"</b>" {opening.word_count.with_noun("word", "words")}"</li>
    }
  </ul>
}

// A click doesn't take the focus, so Enter still binds. On a button that has it, Enter presses
// that.
view Buttons() {
  live game = session.game

  <div
    class="buttons"
    class.finished={@game.is_over()}
    on.mousedown={event.prevent_default()}
    on.keydown={leave_enter_to_button(event)}
  >
    <button disabled={@game.mouth.trim == 0} on.click={commands.run(:untrim)}>
      <Icon name={icons.undo_2}/>"Untrim"
    </button>
    <button
      disabled={@game.word().size - @game.shed() <= least_kept}
      on.click={commands.run(:trim)}
    >
      <Icon name={icons.scissors}/>"Trim"
    </button>
    <button disabled={@game.mouth.letters.is_empty()} on.click={commands.run(:let_go)}>
      <Icon name={icons.delete}/>"Let go"
    </button>
    <button on.click={commands.run(:hint)}><Icon name={icons.lightbulb}/>"Hint"</button>
    <button
      class="primary"
      disabled={@game.mouth.draft is not :ready(_)}
      on.click={commands.run(:bind)}
    >
      <Icon name={icons.corner_down_left}/>"Bind"
    </button>
  </div>
}
