// Space presses a button that Tab has reached, and otherwise pours.
import test_tabs { BrowserTab, css, role, wait }
import ../tabs { accounts, coins, open_game, open_isle, pour_for, text_of }

with test_tabs

fn shows_rules(tab: BrowserTab) -> Bool { tab.is_visible(role(:dialog, "Paused")) }

test "Tab and Space open the rules, and once they've closed Space pours" {
  tab = open_game()
  tab.press("tab")
  tab.press("space")
  wait(500ms)
  expect shows_rules(tab) and accounts(tab) == ["0", "0", "0"]
  tab.press("escape")
  expect text_of(tab, "#time") == "15 seconds left"
  pour_for(tab, 1s)
  expect not shows_rules(tab) and accounts(tab) == ["300", "0", "300"]
}

test "Space mutes after Tab has reached Mute, and pours after a click on it" {
  tab = open_game()
  is_tabbed = each(true, false)
  if is_tabbed {
    for _ in 0..2 { tab.press("tab") }
  } else {
    tab.click("Mute")
  }

  pour_for(tab, 1s)
  expect tab.is_visible("Unmute") and accounts(tab)[2] == (if is_tabbed { "0" } else { "300" })
}

test "Space still pours after the Pause button has taken the focus" {
  tab = open_game()
  pour_for(tab, 1s)
  tab.click("Pause")
  tab.click("Carry on")
  pour_for(tab, 1s)
  expect accounts(tab) == ["600", "0", "600"] and not tab.is_visible(role(:dialog))
}

test "Space pours after a click on Take back, but presses it once Tab has reached it" {
  set_time_limit(120s)
  tab = open_isle(:holm)
  pour_for(tab, 1s)
  wait(1s)
  way = each("click", "space", "enter")
  if way == "click" {
    tab.click("Take back")
  } else {
    tab.press_in("Hold to pour", "tab")
    tab.press(way)
  }

  wait(500ms)
  expect accounts(tab) == ["0", "0", "0"]
  pour_for(tab, 500ms)
  expect accounts(tab)[2] == (if way == "click" { "150" } else { "0" })
}

// What may happen between Tab's reaching a button and the press of Space.
type Interlude = nothing | click | tap | rules_by_letter | rules_by_click | rules_by_tab

fn pass(tab: BrowserTab, interlude: Interlude, button: Str) {
  match interlude {
    :nothing => {}
    :click => tab.click(button)
    :tap => tab.tap(button)
    :rules_by_letter => tab.press("p")
    :rules_by_click => tab.click("Pause")
    :rules_by_tab => tab.press_in("Pause", "space")
  }

  if not shows_rules(tab) { return }

  // Moving the focus about in the rules isn't a choice of any button behind them.
  tab.press("tab")
  match interlude {
    :rules_by_click => tab.click("Carry on")
    :rules_by_tab => tab.press_in("Carry on", "space")
    else => tab.press("escape")
  }
}

// The fortune, and whether the sound is muted and the rules are open.
fn state(tab: BrowserTab) -> (Int, Bool, Bool) {
  (coins(tab).fortune, tab.count(css("[aria-label=Unmute]")) == 1, shows_rules(tab))
}

test "Space presses whatever Tab has just reached, and after a tap or the rules it only pours" {
  set_time_limit(120s)
  buttons = ["Pause", "Mute", "Hold to pour", "Take back"]
  stop = each(0..buttons.size)
  interlude = Interlude.all[each(0..Interlude.all.size)]
  tab = open_game()
  tab.resize(640, 400)
  pour_for(tab, 500ms)
  wait(500ms)
  for _ in 0..=stop { tab.press("tab") }
  expect tab.count(css("button")) == buttons.size and tab.is_focused(buttons[stop])

  pass(tab, interlude, buttons[stop])
  wait(500ms)
  (fortune, is_muted, _) = state(tab)
  tab.key_down("space")
  wait(500ms)
  tab.key_repeat("space")
  tab.key_up("space")
  expect state(tab) == match (interlude, buttons[stop]) {
    (:nothing, "Pause") => (fortune, is_muted, true)
    (:nothing, "Mute") => (fortune, true, false)
    (:nothing, "Take back") => (0, is_muted, false)
    else => (fortune + 150, is_muted, false)
  }
}

test "a Space that's already pouring presses nothing when Tab moves the focus under it" {
  tab = open_game()
  tab.key_down("space")
  wait(500ms)
  tab.press("tab")
  tab.key_repeat("space")
  wait(500ms)
  tab.key_up("space")
  wait(500ms)
  expect state(tab) == (300, false, false)
}
