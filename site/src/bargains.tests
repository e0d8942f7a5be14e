// Plays bargains on the page, and reads back what it says about them.
import test_tabs { BrowserTab, css, wait }
import ./rules/players { play_holds }
import ./tabs { accounts, open_isle, play_seconds, text_of }

with test_tabs

fn terms(tab: BrowserTab) -> List<Text> { tab.texts(css("#offer, #gain")) }

test "the Fisher's bargain shows its gain until it's won, and a new reign has none" {
  set_time_limit(120s)
  (tab, holds) = (open_isle(:holm), [(0, 4), (7, 8), (13, 14)])
  play_seconds(tab, holds, 0, 5)
  expect terms(tab) == []
  play_seconds(tab, holds, 5, 6)
  expect terms(tab) == ["The Fisher’s bargain", "0 of 450"]
  play_seconds(tab, holds, 6, 12)
  expect terms(tab) == ["The Fisher’s bargain", "315 of 450"] and accounts(tab)[0] == "1,450"
  expect tab.texts(css(".door"))[2] == "Fisher 95 cm"

  play_seconds(tab, holds, 12, 19)
  expect terms(tab) == ["The Fisher wins a balloon!"] and accounts(tab)[0] == "1,900"
  expect text_of(tab, "#owed b") == "600" and text_of(tab, "#pose").starts_with("Sunk 7 cm")
  expect text_of(tab, ".door b") == "211 cm|176 cm|128 cm|213 cm|221 cm"

  tab.click("Pause")
  tab.click(css("#isle-holm"))
  wait(1s)
  tab.click("Give it up")
  wait(1s)
  expect terms(tab) == [] and text_of(tab, "#pose") == "Sunk 0 cm, level"
}

test "coins that the bay takes don't count toward the Pilot's bargain" {
  set_time_limit(120s)
  tab = open_isle(:cove)
  play_seconds(tab, [(0, 5), (7, 8), (12, 13)], 0, 17)
  expect terms(tab) == ["The Pilot’s bargain", "284 of 450"]
  expect accounts(tab)[..2] == ["1,558", "682"]
}

test "a field that has lost coins shows a gain of 0" {
  set_time_limit(120s)
  (tab, holds) = (open_isle(:ridge), [(4, 100)])
  play_seconds(tab, holds, 0, 17)
  reign = play_holds(:ridge, holds, 17 * 30)
  expect reign.bargain?.gain(reign.island.plots, reign.hoard.heaps) == -8
  expect terms(tab) == ["The Shepherd’s bargain", "0 of 600"]
}

test "a lapse is told beside the news of an overdue deposit" {
  set_time_limit(120s)
  tab = open_isle(:ridge)
  play_seconds(tab, [(0, 4)], 0, 20)
  expect terms(tab) == ["The Brewer’s bargain", "0 of 450"]
  expect text_of(tab, ".news") == "Hurry! The duke is reaching for the lever."
  play_seconds(tab, [], 20, 21)
  expect terms(tab) == ["The Brewer’s bargain has lapsed."]
  expect text_of(tab, ".news") == "Too slow! The duke pours the rest himself."
}

test "a win is told beside the news of the payment that it came with" {
  set_time_limit(120s)
  tab = open_isle(:ridge)
  play_seconds(tab, [(0, 5), (8, 13), (18, 21), (28, 100)], 0, 40)
  expect terms(tab) == ["The Brewer wins a balloon!"]
  expect text_of(tab, ".news") == "Paid! Next year the duke wants 3,500."
}
