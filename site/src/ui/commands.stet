// The keyboard.
import widgets/shortcuts { Command }
import ../rules/tube { Letter }
import ./decisions
import ./session

pub type Action = bind | let_go | trim | untrim | hint | pause

// This never changes. As a const, it stops the proof of app.stet's claim about dead ends, since the
// prover then has to show that each string is a valid shortcut.
pub live key_commands: List<Command<Action>> = [
  Command { id: :bind, label: "Bind the word", keys: "enter" },
  Command { id: :let_go, label: "Let the last letter go", keys: "backspace" },
  Command { id: :trim, label: "Trim more of the tail", keys: "right" },
  Command { id: :untrim, label: "Trim less", keys: "left" },
  Command { id: :hint, label: "Show a hint", keys: "?" },
  Command { id: :pause, label: "Pause", keys: "escape" },
]

var listener = shortcuts.Listener()

pub fn press(event: KeyEvent) {
  ignore_held_key(event)
  if is_held(event) or not session.is_running { return }

  if @listener.press(event, @key_commands) is some(chosen) {
    run(chosen)
  } else if letter_of(event) is some(letter) {
    event.prevent_default()
    session.type_letter(letter)

    // Enter should now bind the word, and not press a button that was reached with Tab.
    Window.focus("stream")
  }
}

// One press of Enter or Escape moves on to something else, which its repeats weren't meant for.
fn is_held(event: KeyEvent) -> Bool { event.repeat and event.key is "Enter" | "Escape" }

// A dialog needs this too, since its keys don't reach the page.
pub fn ignore_held_key(event: KeyEvent) {
  if is_held(event) { event.prevent_default() }
}

pub fn leave_enter_to_button(event: KeyEvent) {
  ignore_held_key(event)
  if event.key == "Enter" { event.stop_propagation() }
}

fn letter_of(event: KeyEvent) -> Letter? {
  if event.key.size != 1 or event.ctrl or event.alt or event.meta or event.repeat { return none }
  Letter.of(event.key.upper_ascii()[0])
}

fn run(chosen: Action) {
  match chosen {
    :bind => decisions.make(:bind)
    :let_go => session.let_go()
    :trim => session.trim_more()
    :untrim => session.trim_less()
    :hint => session.take_hint()
    :pause => session.pause()
  }
}
