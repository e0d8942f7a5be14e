import ./controls { PourButton, PourSurface }
import ./stage { Stage }

view Page() {
  <main class="light" on.keydown={controls.press_key(event)} on.keyup={controls.release_key(event)}>
    <PourSurface class="sea"><Stage/></PourSurface>
    <PourButton/>
  </main>
}
