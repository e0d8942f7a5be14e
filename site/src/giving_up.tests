// A reign is lost only to a flood, or by agreeing to give it up.
import random
import test_tabs { BoundingBox, BrowserTab, css, wait }
import ./rules/isles { Isle }
import ./tabs { accounts, open_game, pour_for }

with test_tabs

// A reign on Tuppence Holm, paused with 300 coins.
fn paused_reign(width: Int = 1280, height: Int = 800) -> BrowserTab {
  tab = open_game()
  tab.resize(width, height)
  pour_for(tab, 1s)
  tab.click("Pause")
  tab
}

// The selector of whatever takes presses at the moment.
fn front(tab: BrowserTab) -> Text {
  ["[role=alertdialog]", "dialog"].first_where(it => tab.is_visible(css(it))) else "main"
}

// Taps the middle of this part of the window, whatever is there by now.
fn tap_on(tab: BrowserTab, part: BoundingBox) {
  target = css(front(tab))
  box = tab.bounding_box(target)
  tab.finger_down(target, part.x + part.width / 2.0 - box.x, part.y + part.height / 2.0 - box.y)
  tab.finger_up()
}

test "a double tap on an isle doesn't give up the reign" {
  (width, height) = each((390, 800), (1280, 800))
  tab = paused_reign(width: width, height: height)
  isle = tab.bounding_box(css("#isle-holm"))
  for _ in 0..2 {
    tap_on(tab, isle)
    wait(150ms)
  }

  wait(2s)
  expect accounts(tab) == ["300", "0", "300"]
}

const keys = ["space", "enter", "tab", "escape", "p"]

// In some window or other, any button may come up under a thumb, so this aims at all of them.
test "no flurry of taps and keys loses a reign" {
  set_time_limit(120s)
  var dice = random.new(each(0..8))
  tab = paused_reign(width: 390, height: 800)
  tab.tap(css("#isle-{Isle.all[dice.below(Isle.all.size)].name}"))
  for _ in 0..16 {
    for _ in 0..dice.below(3) { tab.press(keys[dice.below(keys.size)]) }

    // Half a second is the longest that a double tap takes.
    buttons = tab.bounding_boxes(css("{front(tab)} button"))
    tap_on(tab, buttons[dice.below(buttons.size)])
    wait(Duration.from_ms(100 + dice.below(401)))
    expect (accounts(tab)[2].replace(",", "").to_int() else 0) >= 300
  }
}
