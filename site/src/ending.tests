import test_tabs { css, wait }
import ./rules/players { in_seconds, seconds, three_balloons }
import ./tabs {
  accounts, coins, fits, flood, number, open_game, open_isle, play_on_page, text_of, window_sizes,
}

with test_tabs

test "a flood brings up the final map, which can be saved, and then a new reign starts clean" {
  set_time_limit(120s)
  tab = open_game()
  flood(tab)
  expect text_of(tab, "h1") == "Duke Osric the Damp"
  expect text_of(tab, "#fate")
    == "In year 4 the sea reached the Fisher’s door, and his reign was over."
  expect accounts(tab) == ["7,000", "0", "7,000"]

  // A thousand coins sink it 5 cm, but it's still settling at the end of each year.
  expect tab.texts(css("tbody tr")) == [
    "1 1,000 0 1,000 4 cm –",
    "2 1,500 0 2,500 12 cm –",
    "3 2,000 0 4,500 22 cm –",
    "4 2,500 0 7,000 32 cm –",
  ]

  // A player who's still tapping doesn't skip the map, or pour into the next reign.
  tab.press("space")
  tab.click("Save the map")

  // The browser encodes the picture in real time, which `wait` doesn't spend but a screenshot does.
  while tab.downloads().is_empty() { tab.screenshot("final-map") }

  expect tab.downloads()[0].name == "Tuppence Holm, 7000 coins.png"
  expect tab.downloads()[0].body[1..4] == "PNG".bytes

  tab.click("Reign again")
  wait(4s)
  expect accounts(tab) == ["0", "0", "0"] and text_of(tab, "#pose") == "Sunk 0 cm, level"
  expect text_of(tab, "#owed") == "1,000 still owed of 1,000"
}

test "lost coins are in the ledger, and not in the fortune or the record" {
  set_time_limit(120s)
  tab = open_isle(:cove)
  flood(tab)

  totals = coins(tab)
  expect totals.lost > 0 and totals.fortune + totals.lost == totals.poured
  expect tab.texts(css("tbody tr > :nth-child(2)")).sum(number) == totals.poured
  expect tab.texts(css("tbody tr > :nth-child(3)")).sum(number) == totals.lost
  expect text_of(tab, "#isle-cove small") == "Best: {totals.fortune.with_commas()}"
}

test "the ledger names each year's winner and lift, and fits a phone" {
  set_time_limit(240s)
  tab = open_isle(:ridge)
  play_on_page(tab, three_balloons, 0, seconds(54))
  expect accounts(tab)[..2] == ["14,515", "545"]
  expect tab.texts(css("tbody tr > :last-child"))
    == ["–", "–", "–", "Brewer 750", "Brewer 900", "Tinker 1,050", "–"]

  for (width, height) in [(320, 553), (375, 667), (568, 320), (640, 270), (667, 375), (1280, 800)] {
    tab.resize(width, height)
    (table, ledger) = (tab.bounding_box(css("table")), tab.bounding_box(css(".ledger")))
    expect table.width <= ledger.width + 0.5 and not tab.overflows_horizontally(css("html"))
  }
}

test "a reign that the duke finishes has a dash for every year" {
  set_time_limit(240s)
  tab = open_isle(:ridge)
  play_on_page(tab, in_seconds([(0, 4)]), 0, seconds(50))
  expect text_of(tab, "#fate")
    == "In year 3 the sea reached the Brewer’s door, and his reign was over."
  expect accounts(tab)[..2] == ["4,440", "0"] and text_of(tab, "tbody tr > :last-child") == "–|–|–"
}

test "a larger fortune earns the duke a better name" {
  set_time_limit(240s)
  tab = open_isle(:holm)
  play_on_page(tab, in_seconds([(0, 7), (8, 14.5), (17, 100)]), 0, seconds(44))
  expect coins(tab).fortune == 14_717 and text_of(tab, "h1") == "Duke Osric the Solvent"
}

test "the final map is in view when it appears on a phone that's on its side" {
  set_time_limit(120s)
  tab = open_game()
  tab.resize(667, 375)
  flood(tab)
  expect tab.bounding_box(css("#map")).y >= 0.0
}

// The heading takes the focus, so the browser would scroll to it if it were out of view.
test "the whole map and the heading are in view together, in a window of any shape" {
  set_time_limit(240s)
  tab = open_game()
  flood(tab)
  expect tab.is_focused(css("h1"))

  var cut_off = List<(Int, Int)>()
  for (width, height) in window_sizes() {
    tab.resize(width, height)
    (map, heading) = (tab.bounding_box(css("#map")), tab.bounding_box(css("h1")))
    expect map.width >= 0.4 * F64(min(width, height))
    expect not tab.overflows_horizontally(css("html, .ending, section"))
    if not (fits(map, width, height) and fits(heading, width, height)) {
      cut_off.push((width, height))
    }
  }

  expect cut_off == []
}
