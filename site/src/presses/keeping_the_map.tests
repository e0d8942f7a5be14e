// Tapping that carries on from a flood never costs the final map.
import random
import test_tabs { BrowserTab, css, role, wait }
import ../tabs {
  Pointer, accounts, flood, lift, open_isle, pour_for, press_on, restore_size, shrink, tap_on,
}

with test_tabs

// The moment at which the Fisher floods. The map comes three seconds later.
fn at_the_flood(width: Int, height: Int) -> BrowserTab {
  tab = open_isle(:holm)
  shrink(tab)
  while not tab.is_visible(css(".door-flooded")) { pour_for(tab, 250ms) }

  tab.resize(width, height)
  tab
}

// How many of the five buttons beside the map are ready.
fn ready_buttons(tab: BrowserTab) -> Int {
  expect tab.is_visible(css("#map")) and tab.count(css(".ledger tbody tr")) == 4
  expect tab.count(css("button")) == 5
  tab.count(css("button:enabled"))
}

test "a thumb that goes on tapping where the pour button was leaves the map alone" {
  set_time_limit(240s)
  (width, height) = each((390, 844), (667, 375))
  tab = at_the_flood(width, height)
  spot = tab.bounding_box("Hold to pour")
  for _ in 0..10 {
    wait(1s)
    tap_on(tab, spot)
  }

  expect ready_buttons(tab) == 0 and accounts(tab) == ["7,000", "0", "7,000"]
  expect tab.downloads().is_empty()

  wait(2s)
  tab.tap("Save the map")

  // The browser encodes the picture in real time, which `wait` doesn't spend but a screenshot does.
  while tab.downloads().is_empty() { tab.screenshot("saving") }

  wait(1s)
  tab.tap(css("#isle-cove"))
  expect tab.is_visible(role(:img, "Miser’s Cove, afloat on the sea"))
}

test "with nothing touched since the flood, the buttons are ready as the map appears" {
  set_time_limit(120s)
  tab = at_the_flood(390, 844)
  tap_on(tab, tab.bounding_box("Hold to pour"))
  wait(3s)
  expect ready_buttons(tab) == 5
  wait(1s)
  tab.tap("Reign again")
  expect tab.is_visible(css("#scene")) and accounts(tab) == ["0", "0", "0"]
}

// In some window or other, any button may come up under a thumb, so this aims at all of them.
test "no run of presses with gaps under a second and a half works a button, but a lull does" {
  set_time_limit(240s)
  seed = each(0..4)
  var dice = random.new(seed)
  pointer = Pointer.all[seed % 2]
  tab = at_the_flood(390, 844)
  for _ in 0..8 {
    for spot in tab.bounding_boxes(css("button, canvas")).filter(_ => dice.below(3) == 0) {
      press_on(tab, spot, pointer)
      wait([0ms, 80ms, 1600ms][dice.below(3)])
      if pointer == :finger and dice.below(4) == 0 {
        tab.cancel_touch()
      } else {
        lift(tab, pointer)
      }

      wait([0ms, 150ms, 700ms, 1490ms][dice.below(4)])
      if tab.is_visible(css("#map")) { expect ready_buttons(tab) == 0 }
      tap_on(tab, spot, pointer: pointer)
    }
  }

  wait(1490ms)
  expect ready_buttons(tab) == 0 and tab.downloads().is_empty()
  wait(20ms)
  expect ready_buttons(tab) == 5

  // From then on, nothing dims them again.
  press_on(tab, tab.bounding_box(css("#map")), pointer)
  expect ready_buttons(tab) == 5
  lift(tab, pointer)
  tab.scroll_by(css("#map"), 0.0, 100.0)
  expect ready_buttons(tab) == 5
}

test "the wait runs from the last finger's lifting, even if it came down before the map" {
  set_time_limit(240s)
  tab = at_the_flood(390, 844)

  // A lull before the map appears readies nothing.
  wait(2750ms)
  tab.finger_down("Hold to pour", 60.0, 60.0, finger: 2)
  if each(true, false) {
    wait(1s)
    tab.finger_down(css("#map"), 60.0, 60.0)
    tab.finger_up()
    wait(2s)
  }

  tab.finger_up(finger: 2)
  wait(1490ms)
  expect ready_buttons(tab) == 0
  wait(20ms)
  expect ready_buttons(tab) == 5
}

test "a finger that has poured since before the flood keeps the buttons dimmed until after it lifts" {
  set_time_limit(120s)
  tab = open_isle(:holm)

  // An earlier map, whose buttons were ready, makes no difference to this one.
  shrink(tab)
  flood(tab)
  expect ready_buttons(tab) == 5
  restore_size(tab)
  tab.press_in("Reign again", "enter")

  tab.finger_down("Hold to pour", 60.0, 60.0)
  shrink(tab)
  wait(27s)
  expect ready_buttons(tab) == 0
  tab.finger_up()
  wait(1490ms)
  expect ready_buttons(tab) == 0
  wait(20ms)
  expect ready_buttons(tab) == 5
}
