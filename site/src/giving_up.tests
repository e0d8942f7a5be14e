// A reign is lost only to a flood, or by agreeing to give it up.
import test_tabs { BrowserTab, css, wait }
import ./tabs { accounts, open_game, pour_for }

with test_tabs

const question = css("[role=alertdialog]")

// A reign on Tuppence Holm, paused with 300 coins.
fn paused_reign(width: Int = 1280, height: Int = 800) -> BrowserTab {
  tab = open_game()
  tab.resize(width, height)
  pour_for(tab, 1s)
  tab.click("Pause")
  tab
}

// Taps a point of the window, whatever is there by now.
fn tap_at(tab: BrowserTab, x: F64, y: F64) {
  front = [question, css("dialog")].first_where(it => tab.is_visible(it)) else css("main")
  box = tab.bounding_box(front)
  tab.finger_down(front, x - box.x, y - box.y)
  tab.finger_up()
}

test "a double tap on an isle doesn't give up the reign" {
  (width, height) = each((390, 800), (1280, 800))
  tab = paused_reign(width: width, height: height)
  isle = tab.bounding_box(css("#isle-holm"))
  for _ in 0..2 {
    tap_at(tab, isle.x + isle.width / 2.0, isle.y + isle.height / 2.0)
    wait(150ms)
  }

  wait(2s)
  expect accounts(tab) == ["300", "0", "300"]
}
