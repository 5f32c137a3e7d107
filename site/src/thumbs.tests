// Several fingers at once.
import test_tabs { BrowserTab, css }
import ./player { is_holding, start_training, state_of }

with test_tabs

fn touch(tab: BrowserTab, selector: Str, finger: Int) {
  tab.finger_down(css(selector), 20.0, 20.0, finger: finger)
}

test "two thumbs put a fish on the oak board, whichever lifts first" {
  set_time_limit(120s)
  tab = start_training()
  touch(tab, "#crate-fish", 1)
  touch(tab, "#tool-oak_board", 2)
  for finger in each([1, 2], [2, 1]) { tab.finger_up(finger: finger) }
  expect state_of(tab, "oak_board") == "fish" and not is_holding(tab)
}
