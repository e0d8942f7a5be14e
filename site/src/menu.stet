// The toolbar, and the dialog that pauses the game and explains it.
import icons { Icon }
import widgets/dialog
import widgets/shortcuts
import widgets/tooltips
import ./game
import ./isle_picker { IslePicker }
import ./presses/keys
import ./sound { MuteButton }

pub view Toolbar() {
  <div class="tools" on.keydown={keys.keep_space_for_button(event)}>
    <button disabled={game.reign.phase == :ended} on.click={game.pause()}>
      if game.reign.phase == :waiting {
        <Icon name={icons.map}/>"Rules & isles"
      } else {
        <Icon name={icons.pause}/>"Pause"
      }
    </button>
    <MuteButton class="mute"/>
    <tooltips.Tooltips/>
  </div>
}

pub view Menu() {
  <dialog.Dialog
    class="scroll"
    aria-label="Paused"
    on.close={game.resume_unless_asking()}
    on.keydown={keys.run_shortcut(event)}
  >
    <div class="stack">
      // The heading takes the focus, so that letting go of Space doesn't press a button.
      <h2 tabindex="-1" autofocus>"The Sinking Treasury"</h2>
      <p>
        "Duke Osric keeps his gold on an island that floats. Pile up all that you can before the sea reaches a cottage door."
      </p>
      <ul>
        <li><b>"Hold Space, or press anywhere,"</b> " to pour coins where the chute points."</li>
        <li>
          <b>"Gold sinks its own side"</b>
          " and lifts the other. The farther out it lies, the more it tilts the island."
        </li>
        <li><b>"Heaps slide downhill."</b> " Coins that reach the sea must be paid again."</li>
        <li><b>"Each year he wants more."</b> " Dawdle, and he dumps the rest in one heap."</li>
        <li>
          <b>"Once a year, Z or “Take back”"</b>
          " undoes your last pour, if it ran for a second at most and won no balloon. You have two seconds from letting go, unless you’ve paid or fallen overdue. You owe those coins again, and any that the sea took stay lost."
        </li>
        <li>
          <b>"The lowest cottager bargains"</b>
          " each year from the second. Add three tenths of the deposit to their violet field by the time you’ve paid or the clock runs out. Coins that slide out count against you, but failing costs nothing."
        </li>
        <li>
          <b>"Win, and a balloon lifts that cottage"</b>
          " all reign, by as much as those coins would weigh on its doorstep. You keep the coins, but the far side goes down."
        </li>
      </ul>
      <shortcuts.Sheet class="wide-only" commands={keys.commands}/>
      <div class="choices">
        <IslePicker/>
        <div class="way-back">
          <button class="primary" on.click={game.resume_unless_asking()}>"Carry on"</button>
        </div>
      </div>
    </div>
  </dialog.Dialog>
}
