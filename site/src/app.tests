import test_tabs { open_tab, role }
import ./tabs { open_game }

with test_tabs

test "the page opens on the first isle" {
  tab = open_tab("/")
  expect tab.is_visible(role(:img, "Tuppence Holm, afloat on the sea"))
}

test "nothing breaks under random presses" {
  set_time_limit(240s)
  tab = open_game()
  tab.run_random_steps(30)
  expect tab.title() == "The Sinking Treasury"
}
