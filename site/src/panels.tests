import test_tabs { css, wait }
import ./rules/players { in_seconds, seconds }
import ./tabs { accounts, number, open_game, open_isle, play_on_page, pour_for, text_of }

with test_tabs

test "a second's pouring is 300 coins, which come off what's owed" {
  tab = open_game()
  wait(1s)
  expect accounts(tab) == ["0", "0", "0"] and text_of(tab, "#time") == "15 seconds left"
  pour_for(tab, 1s)
  wait(1s)
  expect accounts(tab) == ["300", "0", "300"]
  expect text_of(tab, "#owed") == "700 still owed of 1,000"
  expect text_of(tab, "#time") == "13 seconds left"
}

test "paying the deposit brings a feast, and then a larger demand" {
  tab = open_game()
  pour_for(tab, 4s)
  expect text_of(tab, ".news") == "Paid! Next year the duke wants 1,500."
  wait(2s)
  expect text_of(tab, ".demand h2") == "Year 2 A tax on windows"
  expect text_of(tab, "#owed") == "1,500 still owed of 1,500"
}

test "the duke gives a warning, and then pours an overdue deposit" {
  tab = open_game()
  tab.press("space")
  wait(12s)
  expect accounts(tab) == ["10", "0", "10"]
  expect text_of(tab, ".news") == "Hurry! The duke is reaching for the lever."
  wait(4s)
  expect text_of(tab, ".news") == "Too slow! The duke pours the rest himself."
  expect accounts(tab) == ["310", "0", "310"]
}

test "the clock counts down its last seconds, and then says that the deposit is overdue" {
  set_time_limit(120s)
  tab = open_isle(:holm)
  play_on_page(tab, in_seconds([(0, 1)]), 0, seconds(13))
  for time in ["2 seconds left", "1 second left", "Overdue"] {
    expect text_of(tab, "#time") == time
    wait(1s)
  }
}

test "coins that are lost during a feast are owed in the next year" {
  set_time_limit(120s)
  tab = open_isle(:cove)
  play_on_page(tab, in_seconds([(0, 4), (6.5, 8)]), 0, seconds(9))
  expect text_of(tab, "#owed") == "0 still owed of 1,000"
  wait(1s)
  expect text_of(tab, ".demand h2").starts_with("Year 2")
  expect text_of(tab, "#owed") == "1,502 owed, with losses"
  expect accounts(tab) == ["998", "342", "1,340"]
}

test "gold in the south-east leans the island that way, and lifts the far doors" {
  tab = open_game()
  expect text_of(tab, "#pose") == "Sunk 0 cm, level"
  before = tab.texts(css(".door b")).map(centimeters)
  pour_for(tab, 2s)
  wait(6s)
  expect text_of(tab, "#pose") == "Sunk 3 cm, leaning south-east"
  expect text_of(tab, "#advice") == "The Fisher’s door is lowest. Gold in the north will lift it."
  for axis in ["cx", "cy"] {
    expect (tab.attribute(css("#bubble"), axis) else "").starts_with("-")
  }

  after = tab.texts(css(".door b")).map(centimeters)
  (baker, fisher, cooper) = (1, 2, 4)
  expect after[baker] < before[baker] and after[fisher] < before[fisher]
  expect after[cooper] > before[cooper]
}

fn centimeters(text: Text) -> Int { number(text.replace(" cm", "")) }
