// The second half of a double tap on a button that starts the play pours nothing.
import test_tabs { BrowserTab, css, wait }
import ./tabs {
  Pointer, accounts, flood, lift, open_game, open_isle, pour_for, press_on, tap_on, text_of,
}

with test_tabs

// The second tap comes 150 ms after the first, and lasts for 100.
fn double_tap(tab: BrowserTab, target: Str, pointer: Pointer) {
  spot = tab.bounding_box(target)
  tap_on(tab, spot, pointer: pointer)
  wait(150ms)
  press_on(tab, spot, pointer)
  wait(100ms)
  lift(tab, pointer)
}

test "a double tap on Carry on leaves the last pour to be taken back" {
  set_time_limit(120s)
  tab = open_isle(:holm)
  pour_for(tab, 500ms)
  tab.press("p")
  double_tap(tab, "Carry on", each(Pointer.finger, Pointer.mouse))
  wait(750ms)
  expect accounts(tab) == ["150", "0", "150"]
  tab.press("z")
  expect text_of(tab, ".news") == "150 coins came back." and accounts(tab) == ["0", "0", "0"]
}

test "a double tap that begins a reign doesn't start its clock" {
  set_time_limit(240s)
  (target, pointer) = each(
    (css("#isle-ridge"), Pointer.finger),
    (css("#isle-ridge"), Pointer.mouse),
    (css(".ending .primary"), Pointer.finger),
    (css(".ending .primary"), Pointer.mouse),
  )
  tab = open_game()
  if target == css("#isle-ridge") {
    tab.click("Rules & isles")
  } else {
    tab.resize(110, 80)
    flood(tab)
    tab.resize(1280, 800)
  }

  wait(1s)
  double_tap(tab, target, pointer)
  wait(2s)
  expect accounts(tab) == ["0", "0", "0"] and text_of(tab, "#time") == "15 seconds left"
}

test "a finger that's still down after half a second pours from then on, and Space never waits" {
  set_time_limit(120s)
  tab = open_game()
  tab.tap("Rules & isles")
  tab.tap(css("#isle-holm"))
  if each(true, false) {
    wait(250ms)
    tab.finger_down(css("#scene"), 300.0, 300.0)
    wait(750ms)
    tab.finger_up()
    wait(500ms)
    expect accounts(tab) == ["150", "0", "150"]
  } else {
    pour_for(tab, 1s)
    expect accounts(tab) == ["300", "0", "300"]
  }
}
