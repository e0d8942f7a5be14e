// Tapping that carries on from a flood never costs the final map.
import test_tabs { BrowserTab, css, role, wait }
import ./tabs { accounts, open_isle, pour_for, tap_on }

with test_tabs

// The moment at which the Fisher floods. The map comes three seconds later.
fn at_the_flood(width: Int, height: Int) -> BrowserTab {
  tab = open_isle(:holm)
  tab.resize(110, 80)
  while not tab.is_visible(css(".door-flooded")) { pour_for(tab, 250ms) }

  tab.resize(width, height)
  tab
}

// How many of the five buttons beside the map are ready.
fn ready_buttons(tab: BrowserTab) -> Int {
  expect tab.is_visible(css("#map")) and tab.count(css(".ledger tbody tr")) == 4
  expect tab.count(css("button")) == 5
  tab.count(css("button:enabled"))
}

test "a thumb that goes on tapping where the pour button was leaves the map alone" {
  set_time_limit(240s)
  (width, height) = each((390, 844), (667, 375))
  tab = at_the_flood(width, height)
  spot = tab.bounding_box("Hold to pour")
  for _ in 0..10 {
    wait(1s)
    tap_on(tab, spot)
  }

  expect ready_buttons(tab) == 0 and accounts(tab) == ["7,000", "0", "7,000"]
  expect tab.downloads().is_empty()

  wait(2s)
  tab.tap("Save the map")

  // The browser encodes the picture in real time, which `wait` doesn't spend but a screenshot does.
  while tab.downloads().is_empty() { tab.screenshot("saving") }

  wait(1s)
  tab.tap(css("#isle-cove"))
  expect tab.is_visible(role(:img, "Miser’s Cove, afloat on the sea"))
}

test "with nothing touched since the flood, the buttons are ready as the map appears" {
  set_time_limit(120s)
  tab = at_the_flood(390, 844)
  tap_on(tab, tab.bounding_box("Hold to pour"))
  wait(3s)
  expect ready_buttons(tab) == 5
  wait(1s)
  tab.tap("Reign again")
  expect tab.is_visible(css("#scene")) and accounts(tab) == ["0", "0", "0"]
}
