import test_tabs { css, role, wait }
import ./rules/players { in_seconds, seconds }
import ./tabs { fits, open_game, open_isle, play_on_page, pour_for, text_of }

with test_tabs

test "leaving the tab pauses a reign, but not the first screen" {
  tab = open_game()
  tab.hide()
  tab.show()
  expect not tab.is_visible(role(:dialog))
  pour_for(tab, 1s)
  tab.hide()
  tab.show()
  expect tab.is_visible(role(:dialog))
}

test "muting is remembered" {
  tab = open_game()
  tab.click("Mute")
  tab.reload()
  expect tab.is_visible("Unmute")
  tab.press("m")
  expect tab.is_visible("Mute")
}

test "the rules are together, bargains too, and leave the way back in view on a phone" {
  set_time_limit(120s)
  tab = open_game()
  tab.click("Rules & isles")
  expect tab.has_text(role(:dialog), "Add three tenths of the deposit to their violet field")
  expect tab.has_text(role(:dialog), "Win, and a balloon lifts that cottage")
  expect tab.has_text(role(:dialog), "Once a year, Z or “Take back” undoes your last pour")
  expect tab.count(css("dialog ul")) == 1
  for (width, height) in [
    (375, 667), (320, 450), (320, 553), (390, 800), (568, 320), (640, 270), (667, 375),
  ] {
    tab.resize(width, height)
    for distance in [-2000.0, 2000.0] {
      tab.scroll_by(css("dialog"), 0.0, distance)
      wait(250ms)
      expect fits(tab.bounding_box("Carry on"), width, height)
    }

    // At the end of the rules, the last of them and the isles are all clear of what's below them.
    (rules, isles) = (tab.bounding_box(css("dialog ul")), tab.bounding_box(css("fieldset")))
    expect fits(isles, width, height) and rules.y + rules.height <= isles.y
    expect isles.y + isles.height <= tab.bounding_box("Carry on").y
  }
}

test "once the reign is over nothing pauses, but M still mutes" {
  set_time_limit(120s)
  tab = open_isle(:holm)
  play_on_page(tab, in_seconds([(0, 100)]), 0, seconds(21))
  expect text_of(tab, "#time") == "The reign is over" and tab.is_disabled("Pause")
  expect text_of(tab, "#advice")
    == "The Fisher’s door is lowest. Gold in the north would have lifted it."
  tab.press("p")
  expect tab.is_visible(css("#scene")) and not tab.is_visible(role(:dialog))

  wait(3s)
  tab.press("p")
  expect tab.is_visible(css("#map")) and not tab.is_visible(role(:dialog))
  tab.press("m")
  expect tab.stored(:local, "muted") == "true"
}
