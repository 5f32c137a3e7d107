import test_tabs { css, wait }
import ./player { is_holding, serve_eggy_guacamole, start_training, state_of, tap, text_of }

with test_tabs

test "pausing stops the clock and the sink" {
  tab = start_training()
  tap(tab, "tool-spoon sink")
  wait(1s)
  tab.click("Pause")
  wait(20s)
  tab.click("Back to work")
  wait(1s)
  expect text_of(tab, "[role=timer]") == "0:02" and state_of(tab, "spoon") == "back in 3"
}

test "hiding the tab pauses the night" {
  tab = start_training()
  tab.hide()
  wait(20s)
  tab.show()
  tab.click("Back to work")
  expect text_of(tab, "[role=timer]") == "0:00"
}

test "a night that's given up leaves nothing behind" {
  tab = start_training()
  serve_eggy_guacamole(tab)
  tab.click("Carry on")
  tap(tab, "tool-spoon")
  tab.click("Pause")
  tab.click("Give up the night")
  tab.click("Play Training")
  expect text_of(tab, "#tally dd") == "0 | 0 | 0 | 0"
  expect state_of(tab, "spoon") == "clean" and not is_holding(tab)
  serve_eggy_guacamole(tab)
  expect tab.is_visible("Who touched the spoon?")
}

test "the inspector's countdown waits while the night is paused" {
  set_time_limit(120s)
  tab = start_training()
  wait(61s)
  tab.click("Pause")
  wait(5s)
  expect tab.bounding_box(css(".countdown")).height
    < tab.bounding_box(css(".suspicion")).height / 2.0
}
