// What the keys, the buttons and a touch on the stream do.
import widgets/shortcuts { Command }
import ../rules/game { Game }
import ../rules/tube { Letter }
import ../scene/point { Point }
import ../scene/scene { Scene }
import ./decisions
import ./session { Step }

pub type Action = bind | let_go | trim | untrim | hint | pause

// This never changes. As a const, it stops the proof of app.stet's claim about dead ends, since the
// prover then has to show that each string is a valid shortcut.
pub live key_commands: List<Command<Action>> = [
  Command { id: :bind, label: "Bind the word", keys: "enter" },
  Command { id: :let_go, label: "Let the last letter go", keys: "backspace" },
  Command { id: :trim, label: "Trim more of the tail", keys: "right" },
  Command { id: :untrim, label: "Trim less", keys: "left" },
  Command { id: :hint, label: "Show a hint", keys: "?" },
  Command { id: :pause, label: "Pause", keys: "escape" },
]

var listener = shortcuts.Listener()

pub fn press(event: KeyEvent) {
  ignore_held_key(event)
  if is_held(event) or not session.is_running { return }

  if @listener.press(event, @key_commands) is some(chosen) {
    run(chosen)
  } else if letter_of(event) is some(letter) {
    event.prevent_default()
    session.take_step(:key(letter))

    // Enter should now bind the word, and not press a button that was reached with Tab.
    Window.focus("stream")
  }
}

// One press of Enter or Escape moves on to something else, which its repeats weren't meant for.
fn is_held(event: KeyEvent) -> Bool { event.repeat and event.key is "Enter" | "Escape" }

// A dialog needs this too, since its keys don't reach the page.
pub fn ignore_held_key(event: KeyEvent) {
  if is_held(event) { event.prevent_default() }
}

pub fn leave_enter_to_button(event: KeyEvent) {
  ignore_held_key(event)
  if event.key == "Enter" { event.stop_propagation() }
}

fn letter_of(event: KeyEvent) -> Letter? {
  if event.key.size != 1 or event.ctrl or event.alt or event.meta or event.repeat { return none }
  Letter.of(event.key.upper_ascii()[0])
}

// The keys and the buttons share these.
pub fn run(chosen: Action) {
  (letter_count, trim) = (session.game.mouth.letters.size, session.game.mouth.trim)
  match chosen {
    :bind => decisions.make(:bind)
    :let_go => if letter_count > 0 { session.take_step(:let_go(letter_count - 1)) }
    :trim => session.take_step(:trim(session.game.shed() + 1))
    :untrim => session.take_step(:trim(trim - 1))
    :hint => session.take_step(:hint)
    :pause => session.pause()
  }
}

pub fn touch(point: Point) {
  if session.is_running and step_at(point, session.scene, session.game) is some(step) {
    session.take_step(step)
  }
}

// A touch catches a drifting stone, lets go of a loose one or an outline, or trims or restores one
// of the case's.
fn step_at(point: Point, scene: Scene, game: Game) -> Step? {
  if scene.drift.stone_at(point, scene.stage) is some(slot) { return :tap(slot) }
  index = try scene.piece_at(point, game)
  if index >= game.word().size { return :let_go(index - game.word().size) }
  :trim(if index < game.shed() { min(index, game.mouth.trim) } else { index + 1 })
}
