import test_tabs { wait }
import ./player { start_training, text_of }

with test_tabs

test "a night that's left just after its last guest still has its result" {
  tab = start_training()
  wait(210s)
  expect text_of(tab, "#tally dd") == "0 | 0 | 3 | 0" and text_of(tab, ".ticket") == ""
  tab.reload()
  expect text_of(tab, ".night-training .best") == "F Best: 0, with 0 fed"
}
