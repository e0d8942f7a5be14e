import ./controls { PourButton, PourSurface, TakeBackButton }
import ./ending { Ending }
import ./game
import ./giving_up { Question }
import ./menu { Menu, Toolbar }
import ./panels { Accounts, Demand, Level, News, Offer }
import ./stage { Stage }

// A reign is replaced only by a choice that costs nothing, or by a yes to the question.
claim never uses game.start except [game.choose, game.give_up]

view Page() {
  <main class="light" on.keydown={press_key(event)} on.keyup={controls.release_key(event)}>
    if game.shows_map { <Ending/> } else { <Play/> }
    if game.is_paused { <Menu/> }
    if game.proposed_isle is some(isle) { <Question isle={isle}/> }
  </main>
}

fn press_key(event: KeyEvent) {
  controls.press_key(event)
  menu.press_key(event)
}

view Play() {
  <div class="play">
    <PourSurface class="sea"><Stage key={game.isle}/></PourSurface>
    <h1>"The Sinking Treasury"</h1>
    <Toolbar/>
    <Demand/>
    <News/>
    <Accounts hoard={game.reign.hoard}/>
    if game.reign.bargain is not none { <Offer/> }
    <Level/>
    <PourButton/>
    <TakeBackButton/>
  </div>
}
