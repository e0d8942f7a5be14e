// The question that's asked before a reign is given up.
import widgets/dialog
import ./game
import ./presses/keys
import ./presses/waits
import ./rules/isles { Isle }

pub view Question(isle: Isle) {
  live fortune = game.reign.hoard.fortune()

  <dialog.AlertDialog
    class="scroll"
    aria-labelledby="question"
    aria-describedby="stakes"
    on.close={game.keep_reign()}
    on.pointerdown={waits.hear_press_on_question()}
    on.keydown={keys.ignore_if_held(event)}
  >
    <div class="stack">
      // The heading takes the focus, so that letting go of Space doesn't press a button.
      <h2 id="question" tabindex="-1" autofocus>"Give up this reign?"</h2>
      <p id="stakes">
        "Its fortune of "
        <b>"{@fortune.with_commas()} {if @fortune == 1 { "coin" } else { "coins" }}"</b>
        " won’t count as a best. A new reign will begin on {isle.title}."
      </p>
      <div class="row">
        <button class="primary" on.click={game.keep_reign()}>"Keep this reign"</button>
        <button disabled={not waits.can_give_up} on.click={game.give_up()}>"Give it up"</button>
      </div>
    </div>
  </dialog.AlertDialog>
}
