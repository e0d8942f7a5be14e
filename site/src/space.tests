// Space presses a button that Tab has reached, and otherwise pours.
import test_tabs { BrowserTab, role, wait }
import ./tabs { accounts, open_game, pour_for, text_of }

with test_tabs

fn shows_rules(tab: BrowserTab) -> Bool { tab.is_visible(role(:dialog, "Paused")) }

test "Tab and Space open the rules, and once they've closed Space pours" {
  tab = open_game()
  tab.press("tab")
  tab.press("space")
  wait(500ms)
  expect shows_rules(tab) and accounts(tab) == ["0", "0", "0"]
  tab.press("escape")
  expect text_of(tab, "#time") == "15 seconds left"
  pour_for(tab, 1s)
  expect not shows_rules(tab) and accounts(tab) == ["300", "0", "300"]
}

test "Space mutes after Tab has reached Mute, and pours after a click on it" {
  tab = open_game()
  is_tabbed = each(true, false)
  if is_tabbed {
    for _ in 0..2 { tab.press("tab") }
  } else {
    tab.click("Mute")
  }

  pour_for(tab, 1s)
  expect tab.is_visible("Unmute") and accounts(tab)[2] == (if is_tabbed { "0" } else { "300" })
}
