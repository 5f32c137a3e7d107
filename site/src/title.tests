// The first screen.
import test_tabs { open_tab }
import ./player { text_of }

with test_tabs

test "the poster follows nuts to a plate" {
  tab = open_tab("/")
  expect text_of(tab, ".poster figcaption") == "nuts | oak board | potato | spoon | tomato | plate"
  expect text_of(tab, ".poster time") == "0:13 | 0:26 | 0:39 | 0:52 | 1:05"
}
