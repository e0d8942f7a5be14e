// The question that's asked before a reign is given up.
import widgets/dialog
import ./game
import ./rules/isles { Isle }

// This is longer than the gap in a double tap.
const lull = 750ms

// The button that agrees may come up under a thumb that's still tapping to pour. Stet drops such
// taps for only half a second, so the button waits until they've stopped.
pub view Question(isle: Isle) {
  var early_presses = 0
  var can_agree = false
  live fortune = game.reign.hoard.fortune()

  task wait_for_lull {
    restart on @early_presses

    await sleep(lull)
    @can_agree = true
  }

  <dialog.AlertDialog
    class="scroll"
    aria-labelledby="question"
    aria-describedby="stakes"
    on.close={game.keep_reign()}
    on.pointerdown={if not @can_agree { @early_presses += 1 }}
    on.keydown={ignore_if_held(event)}
  >
    <div class="stack">
      // The heading takes the focus, so that letting go of Space doesn't press a button.
      <h2 id="question" tabindex="-1" autofocus>"Give up this reign?"</h2>
      <p id="stakes">
        "Its fortune of "
        <b>"{@fortune.with_commas()} {if @fortune == 1 { "coin" } else { "coins" }}"</b>
        " won’t count as a best. A new reign will begin on {isle.title}."
      </p>
      <div class="row">
        <button class="primary" on.click={game.keep_reign()}>"Keep this reign"</button>
        <button disabled={not @can_agree} on.click={game.give_up()}>"Give it up"</button>
      </div>
    </div>
  </dialog.AlertDialog>
}

// A key that's still down from pouring or choosing isn't an answer, wherever the focus goes.
fn ignore_if_held(event: KeyEvent) {
  if event.repeat and event.key is " " | "Enter" { event.prevent_default() }
}
