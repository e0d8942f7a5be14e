import test_tabs { css, role, wait }
import ./rules/players { in_seconds, seconds }
import ./tabs { accounts, coins, flood, open_game, open_isle, play_on_page, text_of }

with test_tabs

test "a best fortune is announced and kept for its own isle, and another isle can be chosen" {
  set_time_limit(120s)
  tab = open_game()
  tab.store(:local, "records", `{"fortunes":{"holm":6999,"cove":12000}}`)
  flood(tab)
  expect text_of(tab, "#record") == "Your best yet on Tuppence Holm!"
  expect text_of(tab, "fieldset small") == "Best: 7,000|Steep and slippery|Best: 12,000"
  expect tab.stored(:local, "records") == `{"fortunes":{"holm":7000,"cove":12000}}`

  tab.click(css("#isle-ridge"))
  wait(250ms)
  expect tab.is_visible(role(:img, "Farthing Ridge, afloat on the sea"))
  expect tab.count(css(".door")) == 4 and accounts(tab) == ["0", "0", "0"]
}

test "a smaller fortune leaves the record alone" {
  set_time_limit(120s)
  tab = open_game()
  tab.store(:local, "records", `{"fortunes":{"holm":7001}}`)
  flood(tab)
  expect not tab.is_visible(css("#record"))
  expect text_of(tab, "#isle-holm small") == "Best: 7,001"
}

test "a fortune that only equals the best isn't announced" {
  set_time_limit(120s)
  (tab, holds) = (open_isle(:holm), in_seconds([(0, 100)]))
  play_on_page(tab, holds, 0, seconds(25))
  expect coins(tab).fortune == 7000 and text_of(tab, "#record") == "Your best yet on Tuppence Holm!"

  tab.click("Reign again")
  play_on_page(tab, holds, 0, seconds(25))
  expect coins(tab).fortune == 7000 and not tab.is_visible(css("#record"))
  expect text_of(tab, "#isle-holm small") == "Best: 7,000"
}

test "saved records that can't be read count as none, and the next best is saved" {
  set_time_limit(120s)
  tab = open_game()
  tab.store(:local, "records", "nonsense")
  tab.reload()
  tab.click("Rules & isles")
  expect text_of(tab, "fieldset small") == "A gentle meadow|Steep and slippery|Mind the bay"

  tab.click(css("#isle-holm"))
  play_on_page(tab, in_seconds([(0, 100)]), 0, seconds(25))
  expect text_of(tab, "#record") == "Your best yet on Tuppence Holm!"
  expect tab.stored(:local, "records") == `{"fortunes":{"holm":7000}}`
}
