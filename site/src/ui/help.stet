// The pause screen, which has the whole of the rules.
import widgets/dialog
import widgets/shortcuts
import ../rules/course { points_per_anchor }
import ../rules/floods { anchor_count }
import ./advice { length_limit }
import ./commands { ignore_held_key }
import ./decisions
import ./session

pub view Help() {
  <dialog.Dialog
    aria-label="Paused"
    on.close={session.resume()}
    on.keydown={ignore_held_key(event)}
  >
    <h2>"Paused"</h2>
    <div class="row">
      <button class="primary" autofocus on.click={session.resume()}>"Resume"</button>
      if session.daily is not none {
        <button on.click={decisions.make(:leave_for_now)}>"Leave for now"</button>
      }
      <button on.click={decisions.make(:give_up)}>"Give up"</button>
    </div>
    <p>
      <b>"Building. "</b>
      "Tap a drifting stone, or type its letter, to add it at the mouth. The tail is trimmed as far "
      "as it must be. Tap a stone in the case to trim more, or a loose one to let it go."
    </p>
    <p>
      <b>"Outlines. "</b>
      "A letter that you type while it's out of reach waits as a square outline, and so do the ones "
      "after it. The larva fills them in order as their stones come. Press Enter early, and the word "
      "is bound once they're filled. Typing on calls off a waiting Enter. Tap an outline to remove it. "
      "Tapping a drifting stone, or asking for a hint, clears them all."
    </p>
    <p>
      <b>"Growing. "</b>
      "Each stone that you bind into a new word brings hatching nearer. Each molt calls for a "
      "longer word. {length_limit}"
    </p>
    <p>
      <b>"Floods. "</b>
      "A stone's dots show its weight, and only bound stones count. A case that's too light loses "
      "one of its {anchor_count} anchors."
    </p>
    <p>
      <b>"Points. "</b>
      "A new word scores its weight times the letters that it kept, unless you took a hint. At "
      "hatching, each anchor adds {points_per_anchor}."
    </p>
    if session.game.course.gem is some(gem) {
      <p>
        <b>"The daily. "</b>
        "A word scores double if it adds the gem, {Char(gem)}. Par is what the top word would score "
        "at every case. There's one try a day."
      </p>
    }
    <shortcuts.Sheet class="wide-only" commands={commands.key_commands}/>
  </dialog.Dialog>
}
