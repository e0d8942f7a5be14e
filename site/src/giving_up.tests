// A reign is lost only to a flood, or by agreeing to give it up.
import random
import test_tabs { BoundingBox, BrowserTab, css, role, wait }
import ./rules/isles { Isle }
import ./tabs {
  accounts, choose_isle, coins, flood, front, give_up_for, open_game, open_isle, pour_for, tap_on,
  text_of,
}

with test_tabs

// A reign on Tuppence Holm, paused with 300 coins.
fn paused_reign(width: Int = 1280, height: Int = 800) -> BrowserTab {
  tab = open_game()
  tab.resize(width, height)
  pour_for(tab, 1s)
  tab.click("Pause")
  tab
}

fn is_asking(tab: BrowserTab) -> Bool { tab.is_visible(css("[role=alertdialog]")) }

fn shows(tab: BrowserTab, isle: Isle) -> Bool {
  tab.attribute(css("#scene"), "aria-label") == "{isle.title}, afloat on the sea"
}

test "choosing an isle names the fortune, and declining goes back to the pause" {
  tab = paused_reign()
  tab.click(css("#isle-ridge"))
  expect text_of(tab, "#question, #stakes")
    == "Give up this reign?|"
      + "Its fortune of 300 coins won’t count as a best. A new reign will begin on Farthing Ridge."
  wait(5s)
  if each(true, false) { tab.click("Keep this reign") } else { tab.press("escape") }

  wait(1s)
  expect not is_asking(tab) and tab.is_visible(role(:dialog, "Paused")) and shows(tab, :holm)
  expect accounts(tab) == ["300", "0", "300"] and text_of(tab, "#time") == "14 seconds left"
  tab.click("Carry on")
  pour_for(tab, 1s)
  expect accounts(tab) == ["600", "0", "600"] and text_of(tab, "#time") == "13 seconds left"
}

test "agreeing begins a new reign on the chosen isle, and sets no best" {
  tab = paused_reign()
  tab.click(css("#isle-ridge"))
  wait(5s)
  if each(true, false) { tab.click("Give it up") } else { tab.press_in("Give it up", "space") }

  wait(2s)
  expect tab.count(css("dialog")) == 0 and shows(tab, :ridge)
  expect accounts(tab) == ["0", "0", "0"] and text_of(tab, "#time") == "15 seconds left"
  tab.click("Rules & isles")
  expect text_of(tab, "#isle-holm small") == "A gentle meadow"
  expect tab.stored(:local, "records") is none
}

test "a reign can be given up for a new one on the same isle" {
  tab = open_game()
  pour_for(tab, 1s)
  give_up_for(tab, :holm)
  wait(1s)
  expect accounts(tab) == ["0", "0", "0"] and text_of(tab, "#time") == "15 seconds left"
}

test "it asks during a feast and while a deposit is overdue" {
  (pouring, waiting, time) = each((4s, 0s, "The duke is feasting"), (250ms, 15s, "Overdue"))
  tab = open_game()
  pour_for(tab, pouring)
  wait(waiting)
  choose_isle(tab, :cove)
  expect is_asking(tab) and text_of(tab, "#time") == time
}

test "the question names the fortune, and not the coins that were poured" {
  tab = open_isle(:cove)
  wait(1250ms)
  pour_for(tab, 1s)
  wait(4s)
  choose_isle(tab, :cove)
  expect accounts(tab)[1] != "0" and text_of(tab, "#stakes b") == "{accounts(tab)[0]} coins"
}

test "nothing is asked before the first pour, or beside the final map" {
  set_time_limit(120s)
  tab = open_isle(:cove)
  expect tab.count(css("dialog")) == 0 and shows(tab, :cove)
  flood(tab)
  tab.click(css("#isle-holm"))
  expect tab.count(css("dialog")) == 0 and shows(tab, :holm)
}

test "no time passes while it asks, whatever is pressed" {
  tab = paused_reign()
  isle = tab.bounding_box(css("#isle-ridge"))
  tab.click(css("#isle-ridge"))
  for box in [isle, BoundingBox { x: 0.0, y: 0.0, width: 20.0, height: 20.0 }] {
    tap_on(tab, box)
    tab.press("p")
    pour_for(tab, 1s)
  }

  tab.hide()
  tab.show()
  wait(2s)
  expect is_asking(tab)
  expect accounts(tab) == ["300", "0", "300"] and text_of(tab, "#time") == "14 seconds left"
}

test "a held key doesn't answer, even if the focus moves to the button that agrees" {
  key = each("space", "enter")
  tab = open_game()
  tab.focus("Hold to pour")
  tab.key_down(key)
  wait(1s)
  choose_isle(tab, :ridge)
  for _ in 0..each(1, 2, 3) {
    wait(1s)
    tab.key_repeat(key)
    tab.press("tab")
  }

  tab.key_repeat(key)
  tab.key_up(key)
  expect is_asking(tab) and accounts(tab) == ["300", "0", "300"]
}

test "a thumb that keeps tapping where the button that agrees comes up doesn't agree" {
  tab = paused_reign(width: 390, height: 800)
  tab.tap(css("#isle-holm"))
  button = tab.bounding_box("Give it up")
  for _ in 0..6 {
    wait(500ms)
    tap_on(tab, button)
  }

  expect is_asking(tab) and accounts(tab) == ["300", "0", "300"]
  wait(1s)
  tap_on(tab, button)
  expect not is_asking(tab) and accounts(tab) == ["0", "0", "0"]
}

test "the wait runs from a finger's coming down, and not from its lifting" {
  tab = paused_reign()
  tab.click(css("#isle-ridge"))
  wait(500ms)
  tab.finger_down(css("#stakes"), 20.0, 10.0)
  wait(500ms)
  expect tab.is_disabled("Give it up")
  wait(500ms)
  expect not tab.is_disabled("Give it up")
  tab.finger_up()
  expect is_asking(tab) and accounts(tab) == ["300", "0", "300"]
}

test "the wait is three quarters of a second each time it asks, and a later tap doesn't renew it" {
  tab = paused_reign()
  for _ in 0..2 {
    tab.click(css("#isle-ridge"))
    wait(740ms)
    expect tab.is_disabled("Give it up")
    wait(20ms)
    tab.tap(css("#stakes"))
    expect not tab.is_disabled("Give it up")
    tab.click("Keep this reign")
    wait(1s)
  }
}

test "a double tap on an isle doesn't give up the reign" {
  (width, height) = each((390, 800), (1280, 800))
  tab = paused_reign(width: width, height: height)
  isle = tab.bounding_box(css("#isle-holm"))
  for _ in 0..2 {
    tap_on(tab, isle)
    wait(150ms)
  }

  wait(2s)
  expect accounts(tab) == ["300", "0", "300"]
}

const flurry_keys = ["space", "enter", "tab", "escape", "p"]

// In some window or other, any button may come up under a thumb, so this aims at all of them.
test "no flurry of taps and keys loses a reign" {
  set_time_limit(120s)
  var dice = random.new(each(0..8))
  tab = open_game()
  tab.resize(390, 800)

  // The year's take-back is used up first, so that only losing the reign could lower "Poured".
  pour_for(tab, 250ms)
  tab.press("z")
  pour_for(tab, 1s)
  tab.click("Pause")
  tab.tap(css("#isle-{Isle.all[dice.below(Isle.all.size)].name}"))
  for _ in 0..16 {
    for _ in 0..dice.below(3) { tab.press(flurry_keys[dice.below(flurry_keys.size)]) }

    // Half a second is the longest that a double tap takes.
    buttons = tab.bounding_boxes(css("{front(tab)} button"))
    tap_on(tab, buttons[dice.below(buttons.size)])
    wait(Duration.from_ms(100 + dice.below(401)))
    expect coins(tab).poured >= 300
  }
}
