// Helpers for the page tests.
import test_tabs { BrowserTab, becomes_true, css, open_blank_tab, wait }
import ./rules/players { Victim }
import ./rules/reign { Reign }

// Opens the game at four frames a second, which is as slow as it can go and still keep time.
// It returns a quarter of a second into the game.
pub fn open_game() -> BrowserTab {
  tab = open_blank_tab()
  tab.set_frame_rate(4)
  tab.visit("/")
  wait(250ms)
  tab
}

pub fn pour_for(tab: BrowserTab, time: Duration) {
  tab.key_down("space")
  wait(time)
  tab.key_up("space")
}

// The fortune, the coins lost and the coins poured.
pub fn accounts(tab: BrowserTab) -> List<Text> { tab.texts(css(".accounts dd")) }

pub fn text_of(tab: BrowserTab, selector: Str) -> Text { tab.texts(css(selector)).join("|") }

// Holds the chute open until the final map shows.
pub fn flood(tab: BrowserTab) {
  tab.key_down("space")
  expect becomes_true(60s, () => tab.is_visible(css("#map")))
  tab.key_up("space")
}

// Plays a newly opened game until this cottage floods. It makes the same moves on the rules alone,
// and returns that reign, which says what the page should show.
pub fn flood_door(tab: BrowserTab, victim: Victim) -> Reign {
  tab.click("Rules & isles")
  tab.click(css("#isle-{victim.isle.name}"))

  // A small scene is quicker to paint.
  tab.resize(110, 80)
  reign = victim.play_out(is_held => if is_held { pour_for(tab, 500ms) } else { wait(500ms) })
  tab.resize(1280, 800)
  wait(250ms)

  hoard = reign.hoard
  expect accounts(tab)
    == [hoard.fortune(), hoard.lost, hoard.poured].map(coins => coins.with_commas())
  reign
}
