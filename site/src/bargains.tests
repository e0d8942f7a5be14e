// Plays bargains on the page, and reads back what it says about them.
import test_tabs { BrowserTab, css, wait }
import ./rules/players { fisher_wins, in_seconds, play_holds, seconds, three_balloons }
import ./tabs { accounts, give_up_for, open_isle, play_on_page, text_of }

with test_tabs

fn terms(tab: BrowserTab) -> List<Text> { tab.texts(css("#offer, #gain")) }

test "the Fisher's bargain shows its gain until it's won, and a new reign has none" {
  set_time_limit(120s)
  tab = open_isle(:holm)
  play_on_page(tab, fisher_wins, 0, seconds(5))
  expect terms(tab) == []
  play_on_page(tab, fisher_wins, seconds(5), seconds(6))
  expect terms(tab) == ["The Fisher’s bargain", "0 of 450"]
  play_on_page(tab, fisher_wins, seconds(6), seconds(12))
  expect terms(tab) == ["The Fisher’s bargain", "315 of 450"] and accounts(tab)[0] == "1,450"
  expect tab.texts(css(".door"))[2] == "Fisher 95 cm"

  play_on_page(tab, fisher_wins, seconds(12), seconds(19))
  expect terms(tab) == ["The Fisher wins a balloon!"] and accounts(tab)[0] == "1,900"
  expect text_of(tab, "#owed b") == "600" and text_of(tab, "#pose").starts_with("Sunk 7 cm")
  expect text_of(tab, ".door b") == "211 cm|176 cm|128 cm|213 cm|221 cm"

  give_up_for(tab, :holm)
  wait(1s)
  expect terms(tab) == [] and text_of(tab, "#pose") == "Sunk 0 cm, level"
}

test "coins that the bay takes don't count toward the Pilot's bargain" {
  set_time_limit(120s)
  tab = open_isle(:cove)
  play_on_page(tab, in_seconds([(0, 5), (7, 8), (12, 13)]), 0, seconds(17))
  expect terms(tab) == ["The Pilot’s bargain", "284 of 450"]
  expect accounts(tab)[..2] == ["1,558", "682"]
}

test "a field that has lost coins shows a gain of 0" {
  set_time_limit(120s)
  (tab, holds) = (open_isle(:ridge), in_seconds([(4, 100)]))
  play_on_page(tab, holds, 0, seconds(17))
  reign = play_holds(:ridge, holds, seconds(17))
  expect reign.bargain?.gain(reign.island.plots, reign.hoard.heaps) == -8
  expect terms(tab) == ["The Shepherd’s bargain", "0 of 600"]
}

test "a lapse is told beside the news of an overdue deposit" {
  set_time_limit(120s)
  tab = open_isle(:ridge)
  play_on_page(tab, in_seconds([(0, 4)]), 0, seconds(20))
  expect terms(tab) == ["The Brewer’s bargain", "0 of 450"]
  expect text_of(tab, ".news") == "Hurry! The duke is reaching for the lever."
  play_on_page(tab, [], seconds(20), seconds(21))
  expect terms(tab) == ["The Brewer’s bargain has lapsed."]
  expect text_of(tab, ".news") == "Too slow! The duke pours the rest himself."
}

test "a win is told beside the news of the payment that it came with" {
  set_time_limit(120s)
  tab = open_isle(:ridge)
  play_on_page(tab, three_balloons, 0, seconds(40))
  expect terms(tab) == ["The Brewer wins a balloon!"]
  expect text_of(tab, ".news") == "Paid! Next year the duke wants 3,500."
}
