// What the fingers, the mouse and the keys have been doing, anywhere on the page.
import browser

// Someone who taps more often than this hasn't yet looked at what's under their thumb.
const lull = 1500ms

var pointers_down: List<Int> = []

// Whether the last thing that the player did was to tap or click, and not to press a key.
pub var was_last_a_tap = false

// Whether Tab chose what has the focus. A click or a closing dialog may also leave it on a button.
pub var has_tabbed = false

// Whether nothing is pressed, and the last tap or click ended at least a lull ago.
pub live is_lulled = @pointers_down.is_empty() and not wait_for_lull.running

task listen {
  document.on_keydown(event => if not event.repeat { @was_last_a_tap = false }, capture: true)

  // When Tab brings the focus in from the browser's own bars, the page hears only its release.
  document.on_keydown(event => hear_tab(event), capture: true)
  document.on_keyup(event => hear_tab(event), capture: true)

  document.on_pointerdown(event => press(event.pointer_id, event.is_primary), capture: true)
  document.on_pointerup(event => lift(event.pointer_id), capture: true)
  document.on_pointercancel(event => lift(event.pointer_id), capture: true)

  // A click that opens the browser's own menu is never heard to end.
  document.on_pointermove(event => if event.buttons == 0 { lift(event.pointer_id) }, capture: true)

  // The listeners last only as long as their task.
  await until false
}

// With Ctrl, Tab moves between the browser's tabs.
fn hear_tab(event: KeyboardEvent) {
  if event.key == "Tab" and not event.ctrl_key { @has_tabbed = true }
}

pub fn forget_tab() { @has_tabbed = false }

// A first finger shows that all earlier ones have lifted, even if that wasn't heard.
fn press(pointer: Int, is_first: Bool) {
  if is_first { @pointers_down.clear() }
  @pointers_down.push(pointer)
  forget_tab()
}

fn lift(pointer: Int) {
  if not @pointers_down.has(pointer) { return }
  @pointers_down.retain(other => other != pointer)
  @was_last_a_tap = true
  wait_for_lull()
}

action wait_for_lull() {
  restart if running

  await sleep(lull)
}
