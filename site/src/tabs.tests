// Helpers for the page tests.
import test_tabs { BrowserTab, becomes_true, css, open_blank_tab, wait }

// Opens the game at four frames a second, which is as slow as it can go and still keep time.
// It returns a quarter of a second into the game.
pub fn open_game() -> BrowserTab {
  tab = open_blank_tab()
  tab.set_frame_rate(4)
  tab.visit("/")
  wait(250ms)
  tab
}

pub fn pour_for(tab: BrowserTab, time: Duration) {
  tab.key_down("space")
  wait(time)
  tab.key_up("space")
}

// The fortune, the coins lost and the coins poured.
pub fn accounts(tab: BrowserTab) -> List<Text> { tab.texts(css(".accounts dd")) }

pub fn text_of(tab: BrowserTab, selector: Str) -> Text { tab.texts(css(selector)).join("|") }

// Holds the chute open until the final map shows.
pub fn flood(tab: BrowserTab) {
  tab.key_down("space")
  expect becomes_true(60s, () => tab.is_visible(css("#map")))
  tab.key_up("space")
}
