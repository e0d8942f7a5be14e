// The surface and the button that pour, and the button that takes a pour back.
import icons { Icon }
import ./game
import ./presses/grips
import ./presses/keys

fn press(event: PointerEvent) {
  if event.button == 0 { grips.hold(:pointer(event.id)) }
}

fn release(event: PointerEvent) { grips.let_go(:pointer(event.id)) }

// The empty on.pointermove makes this follow a pointer that's dragged away, and hear it let go.
pub view PourSurface(children: view(), ...div) {
  <div
    class="surface"
    on.pointerdown={press(event)}
    on.pointermove={}
    on.pointerup={release(event)}
    on.pointercancel={release(event)}
    on.contextmenu.prevent={}
    ...
  >
    children()
  </div>
}

pub view PourButton() {
  <PourSurface class="lever">
    <button
      class="plain pour"
      aria-pressed={grips.is_held}
      on.keydown.enter={keys.hold_chute(event)}
    >
      <small>"Hold to "</small>
      "pour"
    </button>
  </PourSurface>
}

// A click doesn't give this the focus, so that Space goes on pouring afterward. It's never really
// disabled, since a press on it mustn't reach the sea behind it.
pub view TakeBackButton() {
  <button
    class="plain take-back"
    aria-disabled={not game.can_take_back}
    aria-keyshortcuts="Z"
    on.click={game.take_back()}
    on.mousedown.prevent={}
    on.contextmenu.prevent={}
    on.keydown={keys.keep_space_for_button(event)}
  >
    <Icon name={icons.undo_2}/>"Take back"
  </button>
}
