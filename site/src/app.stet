import ./controls { PourButton, PourSurface, TakeBackButton }
import ./ending { Ending }
import ./game
import ./giving_up { Question }
import ./menu { Menu, Toolbar }
import ./panels { Accounts, Demand, Level, News, Offer }
import ./presses/keys
import ./stage { Stage }

// A reign is replaced only by a choice that costs nothing, or by a yes to the question.
claim never uses game.start except [game.choose, game.give_up]

view Page() {
  <main
    class="light"
    on.keydown={
      keys.pour_on_space(event)
      keys.run_shortcut(event)
    }
    on.keyup={keys.release_chute(event)}
  >
    if game.shows_map { <Ending/> } else { <Play/> }
    if game.is_paused { <Menu/> }
    if game.proposed_isle is some(isle) { <Question isle={isle}/> }
  </main>
}

view Play() {
  <div class="play">
    <PourSurface class="sea"><Stage key={game.isle}/></PourSurface>
    <h1>"The Sinking Treasury"</h1>
    <Toolbar/>
    <Demand/>
    <News/>
    <Accounts hoard={game.reign.hoard}/>
    if game.reign.bargain is not none { <Offer/> }
    <Level/>
    <PourButton/>
    <TakeBackButton/>
  </div>
}
