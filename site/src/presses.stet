// Whether Tab chose what has the focus.
import browser

// A click or a closing dialog may also leave the focus on a button.
pub var has_tabbed = false

task listen {
  // When Tab brings the focus in from the browser's own bars, the page hears only its release.
  document.on_keydown(event => hear_tab(event), capture: true)
  document.on_keyup(event => hear_tab(event), capture: true)
  document.on_pointerdown(_ => forget_tab(), capture: true)

  // The listeners last only as long as their task.
  await until false
}

// With Ctrl, Tab moves between the browser's tabs.
fn hear_tab(event: KeyboardEvent) {
  if event.key == "Tab" and not event.ctrl_key { @has_tabbed = true }
}

pub fn forget_tab() { @has_tabbed = false }
