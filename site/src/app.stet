import ./controls { PourButton, PourSurface }
import ./ending { Ending }
import ./game
import ./panels { Accounts, Demand, Level, News }
import ./stage { Stage }

view Page() {
  <main class="light" on.keydown={controls.press_key(event)} on.keyup={controls.release_key(event)}>
    if game.shows_map { <Ending/> } else { <Play/> }
  </main>
}

view Play() {
  <div class="play">
    <PourSurface class="sea"><Stage key={game.isle}/></PourSurface>
    <h1>"The Sinking Treasury"</h1>
    <Demand/>
    <News/>
    <Accounts hoard={game.reign.hoard}/>
    <Level/>
    <PourButton/>
  </div>
}
