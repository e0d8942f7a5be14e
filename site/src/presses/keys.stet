// What each key does.
import browser
import widgets/shortcuts { Command }
import ../game
import ../saved
import ./grips

// ---- The letters ----

pub type Action = take_back | pause | mute

pub live commands = [
  Command { id: Action.take_back, label: "Take back your last pour", keys: "z" },
  Command { id: Action.pause, label: "Pause or carry on", keys: "p" },
  Command { id: Action.mute, label: "Mute or unmute", keys: "m" },
]

var listener = shortcuts.Listener()

pub fn run_shortcut(event: KeyEvent) {
  if event.repeat { return }
  chosen = @listener.press(event, @commands) else return
  match chosen {
    :take_back => game.take_back()
    :pause => if game.is_paused { game.resume_unless_asking() } else { game.pause() }
    :mute => saved.toggle_sound()
  }
}

// ---- Holding the chute, by Space, or by Enter on the button that pours ----

pub fn pour_on_space(event: KeyEvent) {
  if event.key != " " { return }

  if not game.shows_map {
    hold_chute(event)
  } else if event.repeat {
    // A key that's still down from the flood would scroll the map away.
    event.prevent_default()
  }
}

pub fn hold_chute(event: KeyEvent) {
  event.prevent_default()
  grips.hold(:key(event.key))
}

pub fn release_chute(event: KeyEvent) { grips.let_go(:key(event.key)) }

// A key that's still down from pouring or choosing isn't an answer, wherever the focus goes.
pub fn ignore_if_held(event: KeyEvent) {
  if event.repeat and event.key is " " | "Enter" { event.prevent_default() }
}

// ---- Space on a button ----

// Whether Tab chose what has the focus. A click or a closing dialog may also leave it on a button.
var has_tabbed = false

// Once Tab has brought the focus to a button, a new press of Space presses it and doesn't pour.
pub fn keep_space_for_button(event: KeyEvent) {
  is_still_pouring = event.repeat and grips.is_held
  if event.key == " " and @has_tabbed and not is_still_pouring { event.stop_propagation() }
}

// From now until the next Tab, Space pours wherever the focus is.
pub fn give_space_to_chute() { @has_tabbed = false }

task listen {
  // When Tab brings the focus in from the browser's own bars, the page hears only its release.
  document.on_keydown(event => hear_tab(event), capture: true)
  document.on_keyup(event => hear_tab(event), capture: true)
  document.on_pointerdown(_ => give_space_to_chute(), capture: true)

  // The listeners last only as long as their task.
  await until false
}

// With Ctrl, Tab moves between the browser's tabs.
fn hear_tab(event: KeyboardEvent) {
  if event.key == "Tab" and not event.ctrl_key { @has_tabbed = true }
}
