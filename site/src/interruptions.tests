// A press or a drag that's cut short.
import test_tabs { css, wait }
import ./player { carry_on, is_holding, plate_scramble_on_toast, start_training, state_of, tap }
import ./pointers { Pointer }

with test_tabs

type Interruption = plate_leaves | pause | escape

test "however a press is cut short, the next two taps do what they always do" {
  set_time_limit(10m)  // It has many runs in Chromium.
  pointer = each(Pointer.mouse, Pointer.finger)
  tab = start_training()
  plate_scramble_on_toast(tab)
  pointer.press(tab, "#plate-1")
  has_moved = each(false, true)
  if has_moved { pointer.move_to(tab, "h1") }
  match each(Interruption.plate_leaves, Interruption.pause, Interruption.escape) {
    :plate_leaves => tab.press_in("Serve order 1", "enter")
    :pause => for key in ["p", "enter"] { tab.press(key) }
    :escape => tab.press("escape")
  }

  // It's let go over the wall, where no station hears of it.
  pointer.move_to(tab, "h1")
  pointer.release(tab)
  expect not is_holding(tab) and tab.count(css(".carried")) == 0
  for station in ["#crate-fish", "#tool-oak_board"] {
    pointer.press(tab, station)
    pointer.release(tab)
  }

  expect state_of(tab, "oak_board") == "fish" and not is_holding(tab)
}

test "a case that opens in the middle of a drag ends the drag" {
  set_time_limit(2m)  // It needs Chromium.
  tab = start_training()
  tap(tab, "crate-nuts tool-green_board tool-spoon tool-green_board")
  wait(62s)
  tab.hover(css("#crate-fish"))
  tab.pointer_down()
  tab.point_at(css("#tool-oak_board"), 50.0, 50.0)
  wait(2s)
  tab.pointer_up()
  carry_on(tab)
  expect state_of(tab, "oak_board") == "clean" and not is_holding(tab)
}
