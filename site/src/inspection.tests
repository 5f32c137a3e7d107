import test_tabs { css, wait }
import ./player { start_training, text_of }

with test_tabs

test "the inspector arrives halfway, eyes the spoon, and passes it if it's clean" {
  tab = start_training()
  wait(59s)
  expect text_of(tab, "#inspector") == "The inspector is due at 1:00."
  wait(1s)
  expect text_of(tab, "#inspector") == "Let's have a look at that spoon…"
  expect tab.count(css("#tool-spoon .suspicion")) == 1
  wait(3s)
  expect text_of(tab, "#inspector") == "The spoon passes. For now."
  expect tab.count(css(".suspicion")) == 0 and text_of(tab, "#tally dd") == "0 | 0 | 0 | 0"
}
