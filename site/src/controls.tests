import test_tabs { wait }
import ./tabs { accounts, open_game }

with test_tabs

test "a key that has been repeating pours nothing after it's let go" {
  tab = open_game()
  tab.key_down("space")
  wait(1s)
  tab.key_repeat("space")
  tab.key_up("space")
  wait(1s)
  expect accounts(tab) == ["300", "0", "300"]
}
