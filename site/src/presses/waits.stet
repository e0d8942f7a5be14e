// Someone who's tapping to pour doesn't stop at once when the screen changes under their thumb.
// Three waits keep those taps from doing harm.
//
//   This waits            for     counted from
//   pouring by a pointer  0.5 s   the tap that began the play
//   the map's buttons     1.5 s   the last finger's lifting
//   "Give it up"          0.75 s  the question, or the last press's coming down
import browser
import ../game
import ../rules/reign { ticks_per_second }

// ---- The wait to pour ----
//
// A tap that begins the play may be the first half of a double tap, whose second half would pour.
// Keys never wait, and nor does a finger after a key has begun the play.

// The second half of a double tap is over within this long.
const double_tap_ticks = ticks_per_second / 2

// Whether the last thing that the player did was to tap or click, and not to press a key.
var was_last_a_tap = false

// This goes down as each tick begins.
var ticks_until_pouring = 0

pub live can_pointers_pour = @ticks_until_pouring == 0

pub fn start_pouring_wait() {
  // The tick that brings the count to 0 already pours, so it isn't one of those that are waited.
  @ticks_until_pouring = if @was_last_a_tap { double_tap_ticks + 1 } else { 0 }
}

pub fn count_tick() {
  if @ticks_until_pouring > 0 { @ticks_until_pouring -= 1 }
}

// ---- The wait beside the final map ----
//
// Any of its buttons may come up under a thumb, and most would throw the map away. This counts from
// lifting, since the finger that caused the flood may have been down for a long time. Time before
// the map appears counts too.

// Someone who taps more often than this hasn't yet looked at what's under their thumb.
const time_since_lifting = 1500ms

var pointers_down: List<Int> = []
var has_map_been_ready = false

live are_pointers_at_rest = @pointers_down.is_empty() and not wait_after_lifting.running

pub live is_map_ready = @are_pointers_at_rest or @has_map_been_ready

// Once the buttons are ready they stay ready, or pressing one would dim it.
task keep_map_ready {
  restart on game.shows_map

  @has_map_been_ready = false
  await until game.shows_map and @are_pointers_at_rest
  @has_map_been_ready = true
}

action wait_after_lifting() {
  restart if running

  await sleep(time_since_lifting)
}

// ---- The wait to give up a reign ----
//
// The button that agrees may come up under a thumb. Stet drops such taps for only half a second, so
// the button waits until they've stopped. This counts from pressing, so a finger that rests on the
// question doesn't hold it up.

// This is longer than the gap in a double tap.
const time_since_pressing = 750ms

pub live can_give_up = not wait_after_pressing.running

pub fn start_question_wait() { wait_after_pressing() }

// Once the button is ready it stays ready, or pressing it would dim it.
pub fn hear_press_on_question() {
  if not @can_give_up { wait_after_pressing() }
}

action wait_after_pressing() {
  restart if running

  await sleep(time_since_pressing)
}

// ---- What the first two waits hear, anywhere on the page ----

task listen {
  document.on_keydown(event => if not event.repeat { @was_last_a_tap = false }, capture: true)
  document.on_pointerdown(event => hear_press(event.pointer_id, event.is_primary), capture: true)
  document.on_pointerup(event => hear_lift(event.pointer_id), capture: true)
  document.on_pointercancel(event => hear_lift(event.pointer_id), capture: true)

  // A click that opens the browser's own menu is never heard to end.
  document.on_pointermove(
    event => if event.buttons == 0 { hear_lift(event.pointer_id) },
    capture: true,
  )

  // The listeners last only as long as their task.
  await until false
}

// A first finger shows that all earlier ones have lifted, even if that wasn't heard.
fn hear_press(pointer: Int, is_first: Bool) {
  if is_first { @pointers_down.clear() }
  @pointers_down.push(pointer)
}

fn hear_lift(pointer: Int) {
  if not @pointers_down.has(pointer) { return }
  @pointers_down.retain(other => other != pointer)
  @was_last_a_tap = true
  wait_after_lifting()
}
