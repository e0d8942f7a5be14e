// The ways to hold the chute open: Space, the button, or a press anywhere on the scene. Also the
// button that takes a pour back.
import icons { Icon }
import ./game
import ./presses

// A key that's let go in another window is never reported, and the duke shouldn't pour unwatched.
task stop_on_leaving {
  loop {
    await Window.wait_for(["blur", "visibilitychange"])
    if game.reign.phase == :waiting { game.let_go_of_all() } else { game.pause() }
  }
}

pub fn press_key(event: KeyEvent) {
  if event.key != " " { return }

  if not game.shows_map {
    hold_key(event)
  } else if event.repeat {
    // A key that's still down from the flood would scroll the map away.
    event.prevent_default()
  }
}

pub fn release_key(event: KeyEvent) { game.let_go(:key(event.key)) }

fn hold_key(event: KeyEvent) {
  event.prevent_default()
  game.hold(:key(event.key))
}

fn press(event: PointerEvent) {
  if event.button == 0 { game.hold(:pointer(event.id)) }
}

fn release(event: PointerEvent) { game.let_go(:pointer(event.id)) }

// The empty on.pointermove makes this follow a pointer that's dragged away, and hear it let go.
pub view PourSurface(children: view(), ...div) {
  <div
    class="surface"
    on.pointerdown={press(event)}
    on.pointermove={}
    on.pointerup={release(event)}
    on.pointercancel={release(event)}
    on.contextmenu.prevent={}
    ...
  >
    children()
  </div>
}

pub view PourButton() {
  <PourSurface class="lever">
    <button class="plain pour" aria-pressed={game.is_held} on.keydown.enter={hold_key(event)}>
      <small>"Hold to "</small>
      "pour"
    </button>
  </PourSurface>
}

// A click doesn't give this the focus, so that Space goes on pouring afterward. It's never really
// disabled, since a press on it mustn't reach the sea behind it.
pub view TakeBackButton() {
  <button
    class="plain take-back"
    aria-disabled={not game.can_take_back}
    aria-keyshortcuts="Z"
    on.click={game.take_back()}
    on.mousedown.prevent={}
    on.contextmenu.prevent={}
    on.keydown={keep_space(event)}
  >
    <Icon name={icons.undo_2}/>"Take back"
  </button>
}

// Once Tab has brought the focus to a button, a new press of Space presses it and doesn't pour.
pub fn keep_space(event: KeyEvent) {
  is_still_pouring = event.repeat and game.is_held
  if event.key == " " and presses.has_tabbed and not is_still_pouring { event.stop_propagation() }
}
