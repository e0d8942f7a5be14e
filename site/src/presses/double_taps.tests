// The second half of a double tap on a button that starts the play pours nothing.
import random
import test_tabs { BoundingBox, BrowserTab, css, wait }
import ../tabs {
  Pointer, accounts, coins, flood, lift, open_game, open_isle, pour_for, press_on, restore_size,
  shrink, tap_on, text_of,
}

with test_tabs

// The second tap comes 150 ms after the first, and lasts for 100.
fn double_tap(tab: BrowserTab, target: Str, pointer: Pointer) {
  spot = tab.bounding_box(target)
  tap_on(tab, spot, pointer: pointer)
  wait(150ms)
  press_on(tab, spot, pointer)
  wait(100ms)
  lift(tab, pointer)
}

test "a double tap on Carry on leaves the last pour to be taken back" {
  set_time_limit(120s)
  tab = open_isle(:holm)
  pour_for(tab, 500ms)
  tab.press("p")
  double_tap(tab, "Carry on", each(Pointer.finger, Pointer.mouse))
  wait(750ms)
  expect accounts(tab) == ["150", "0", "150"]
  tab.press("z")
  expect text_of(tab, ".news") == "150 coins came back." and accounts(tab) == ["0", "0", "0"]
}

test "a double tap that begins a reign doesn't start its clock" {
  set_time_limit(240s)
  (target, pointer) = each(
    (css("#isle-ridge"), Pointer.finger),
    (css("#isle-ridge"), Pointer.mouse),
    (css(".ending .primary"), Pointer.finger),
    (css(".ending .primary"), Pointer.mouse),
  )
  tab = open_game()
  if target == css("#isle-ridge") {
    tab.click("Rules & isles")
  } else {
    shrink(tab)
    flood(tab)
    restore_size(tab)
  }

  wait(1s)
  double_tap(tab, target, pointer)
  wait(2s)
  expect accounts(tab) == ["0", "0", "0"] and text_of(tab, "#time") == "15 seconds left"
}

test "a finger that's still down after half a second pours from then on, and Space never waits" {
  set_time_limit(120s)
  tab = open_game()
  tab.tap("Rules & isles")
  tab.tap(css("#isle-holm"))
  if each(true, false) {
    wait(250ms)
    tab.finger_down(css("#scene"), 300.0, 300.0)
    wait(750ms)
    tab.finger_up()
    wait(500ms)
    expect accounts(tab) == ["150", "0", "150"]
  } else {
    pour_for(tab, 1s)
    expect accounts(tab) == ["300", "0", "300"]
  }
}

// Every way to leave the rules and play.
type Way = carry_on | outside | isle | give_up | enter | escape | letter

// Returns where the page was pressed, unless it was done by a key.
fn leave_rules(tab: BrowserTab, way: Way, pointer: Pointer) -> BoundingBox? {
  if way == :give_up {
    tab.click(css("#isle-holm"))
    wait(1s)
  }

  spot = match way {
    :carry_on => tab.bounding_box("Carry on")
    :outside => BoundingBox { x: 0.0, y: 400.0, width: 8.0, height: 8.0 }
    :isle => tab.bounding_box(css("#isle-holm"))
    :give_up => tab.bounding_box("Give it up")
    :enter | :escape | :letter => {
      tab.press_in("Carry on", if way == :letter { "p" } else { way.name })
      return none
    }
  }

  tap_on(tab, spot, pointer: pointer)
  spot
}

test "however play begins, a pointer waits half a second after a tap, and not after a key" {
  set_time_limit(120s)
  way = Way.all[each(0..Way.all.size)]
  seed = each(0..4)
  var dice = random.new(4 * Int(way) + seed)
  pointer = Pointer.all[seed % 2]
  tab = open_isle(:holm)
  tab.resize(390, 844)
  if way != :isle { pour_for(tab, 500ms) }
  tab.click(css(".tools > :first-child"))
  wait(1s)

  // Each step is a frame of 3 ticks, and each tick pours 10 coins.
  tab.set_frame_rate(10)
  wait(250ms)
  tapped = leave_rules(tab, way, pointer)
  spots = [tab.bounding_box("Hold to pour"), tapped else tab.bounding_box(css("#scene"))]
  var expected = coins(tab).poured, is_down = false
  for step in 0..8 {
    if dice.below(2) == 0 {
      if is_down { lift(tab, pointer) } else { press_on(tab, spots[dice.below(2)], pointer) }
      is_down = not is_down
    }

    wait(100ms)
    if is_down and (step >= 5 or tapped is none) { expected += 30 }
    expect (step, coins(tab).poured) == (step, expected)
  }
}

test "a second tap that comes down on the pour button, and stays, pours after the wait" {
  set_time_limit(120s)
  pointer = each(Pointer.finger, Pointer.mouse)
  tab = open_game()
  tab.resize(390, 844)
  coin = tab.bounding_box("Hold to pour")
  tab.click("Rules & isles")
  wait(1s)
  way_back = tab.bounding_box("Carry on")
  spot = BoundingBox { ..way_back, x: coin.x, width: coin.width }
  expect spot.overlaps(coin)

  tap_on(tab, spot, pointer: pointer)
  wait(150ms)
  press_on(tab, spot, pointer)
  wait(850ms)
  lift(tab, pointer)
  expect coins(tab).poured == 150
}
