// The Caddis Case: a word game in which the word is a larva's home.
import widgets/dialog
import ./rules/game { Game }
import ./rules/larva { Larva }
import ./rules/mouth { Mouth }
import ./rules/tube { Tube }
import ./ui/commands
import ./ui/controls { Controls }
import ./ui/dailies
import ./ui/decisions
import ./ui/diary
import ./ui/gauges { Gauges }
import ./ui/help { Help }
import ./ui/results { Results }
import ./ui/session
import ./ui/stream_view { StreamView }
import ./ui/title { Title }

// A stone reaches the mouth only by a tap or by filling an outline, and only once it has been
// checked to be in view.
claim never uses Tube.hold except [session.tap_stone, session.fill_outline]
claim before Larva.catch_stone(_, slot) { session.piece_in_view(slot) returned _ }

// The case changes only by way of the function that asks before a game is lost.
claim never uses Tube.rebuild except [decisions.bind]

// Every question is asked within the action that another tab's move stops.
claim never uses dialog.confirm except [decisions.make]

// Nothing is bound unless the search has found that it's no dead end, or the player has said yes.
claim before Game.bind() {
  Game.is_dead_end returned false or dialog.confirm returned true
}

// The same goes for a word that would have the larva swept away.
claim before Game.bind() {
  Game.would_be_swept_away returned false or dialog.confirm returned true
}

// And for one that may be two words run together, or a longer one cut short.
claim before Game.bind() { Mouth.doubt returned none or dialog.confirm returned true }

// A game is thrown away only from the title, from its results, or once the player has said yes. A
// daily can also be left for now, or give way to what another tab has played.
claim never uses session.set_up except [
  Title,
  Results,
  session.give_up,
  dailies.leave,
  dailies.catch_up,
]

claim before session.give_up() { dialog.confirm returned true }
claim before Game.give_up() { dialog.confirm returned true }

// No daily is left without a yes, unless the title will offer it again.
claim before dailies.leave(date) {
  diary.local_date returned date or dialog.confirm returned true
}

// A daily is taken up only from the title or from another tab, so no other way leads to a case.
claim never uses Game.resume except [Game.new, dailies.open, dailies.catch_up]

// A tab that's behind neither binds nor hints, and catches up before it gives up.
claim before Game.bind() { dailies.catch_up returned false }
claim before Game.take_hint() { dailies.catch_up returned false }
claim before Game.give_up() { dailies.catch_up returned _ }

// These are the functions that claim to save the game after they've changed it.
claim never uses Game.bind except [session.cement]
claim never uses Game.take_hint except [session.take_hint]
claim never uses Game.give_up except [session.end_daily]

// Only a hint takes several loose stones away at once.
claim never uses Game.keep_loose except [session.take_hint]

// The floods go by the same clock as the stream, so neither can run while the other stands still.
claim never uses Game.pass_time except [session.advance]

view Page() {
  <main class="dark" on.keydown={commands.press(event)}>
    <div class="scene">
      <StreamView/>
      if session.phase == :title { <Title/> } else { <Gauges/> }
    </div>
    if session.phase != :title { <Controls/> }
    if session.phase == :paused { <Help/> }
    if session.phase == :results and session.game.ending() is some(ending) {
      <Results ending={ending}/>
    }
    <dialog.ConfirmDialog/>
  </main>
}
