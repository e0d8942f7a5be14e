import test_tabs { css, role, wait }
import ./tabs { accounts, flood, open_game, text_of }

with test_tabs

test "a best fortune is announced and kept for its own isle, and another isle can be chosen" {
  set_time_limit(120s)
  tab = open_game()
  tab.store(:local, "records", `{"fortunes":{"holm":6999,"cove":12000}}`)
  flood(tab)
  expect text_of(tab, "#record") == "Your best yet on Tuppence Holm!"
  expect text_of(tab, "fieldset small") == "Best: 7,000|Steep and slippery|Best: 12,000"
  expect tab.stored(:local, "records") == `{"fortunes":{"holm":7000,"cove":12000}}`

  tab.click(css("#isle-ridge"))
  wait(250ms)
  expect tab.is_visible(role(:img, "Farthing Ridge, afloat on the sea"))
  expect tab.count(css(".door")) == 4 and accounts(tab) == ["0", "0", "0"]
}

test "a smaller fortune leaves the record alone" {
  set_time_limit(120s)
  tab = open_game()
  tab.store(:local, "records", `{"fortunes":{"holm":7001}}`)
  flood(tab)
  expect not tab.is_visible(css("#record"))
  expect text_of(tab, "#isle-holm small") == "Best: 7,001"
}
