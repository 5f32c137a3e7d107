// Pausing a night, and giving one up.
import test_tabs { css, wait }
import ./player {
  carry_on, is_holding, serve_eggy_guacamole, start_training, state_of, tap, text_of,
}

with test_tabs

test "pausing stops the clock and the sink" {
  tab = start_training()
  tap(tab, "tool-spoon sink")
  wait(1s)
  tab.click("Pause")
  wait(20s)
  tab.click("Back to work")
  wait(1s)
  expect text_of(tab, "[role=timer]") == "0:02" and state_of(tab, "spoon") == "back in 3"
}

test "hiding the tab pauses the night" {
  tab = start_training()
  tab.hide()
  wait(20s)
  tab.show()
  tab.click("Back to work")
  expect text_of(tab, "[role=timer]") == "0:00"
}

test "a night that's given up leaves nothing behind" {
  tab = start_training()
  serve_eggy_guacamole(tab)
  carry_on(tab)
  tap(tab, "tool-spoon")
  tab.click("Pause")
  tab.click("Give up the night")
  tab.click("Play Training")
  expect text_of(tab, "#tally dd") == "0 | 0 | 0 | 0"
  expect state_of(tab, "spoon") == "clean" and not is_holding(tab)
  serve_eggy_guacamole(tab)
  expect tab.is_visible("Who touched the spoon?")
}

test "the inspector's countdown waits while the night is paused" {
  set_time_limit(2m)  // It needs Chromium.
  tab = start_training()
  wait(61s)
  tab.click("Pause")
  wait(5s)
  expect tab.bounding_box(css(".countdown")).height
    < tab.bounding_box(css(".suspicion")).height / 2.0
}

test "every gauge shows the game's own time, however long it has been stopped" {
  set_time_limit(2m)  // It needs Chromium.
  tab = start_training()
  wait(60s)
  for seconds in [60.6, 61.2, 61.8, 62.4] {
    wait(600ms)
    tab.click("Pause")
    wait(5s)
    tab.click("Back to work")
    [night, passed] = tab.bounding_boxes(css(".track, .track div")) else panic("one night's bar")
    [patience, left] = tab.bounding_boxes(css("#order-1 :is(.patience, .patience div)"))
      else panic("one guest's bar")
    [mark, red] = tab.bounding_boxes(css(".suspicion, .countdown")) else panic("one mark")
    inside_border = mark.height - (mark.width - red.width)

    // Each is drawn to a whole percent.
    expect (passed.width / night.width - seconds / 120.0).abs() < 0.01
    expect (left.width / patience.width - (120.0 - seconds) / 120.0).abs() < 0.01
    expect (red.height / inside_border - (seconds - 60.0) / 3.0).abs() < 0.01
  }
}
