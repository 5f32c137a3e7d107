// Cooking by keyboard.
import test_tabs { css, wait }
import ./player { is_holding, plate_scramble_on_toast, start_training, state_of, text_of }

with test_tabs

test "an order can be cooked and served by the keys that the stations show" {
  tab = start_training()
  expect tab.texts(css(".station kbd")).join("") == "1QWERTYUIASDFGHJK"
  for key in "j y t y a u".split(' ') { tab.press(key) }
  wait(3s)
  for key in "y 1 u 1 1 t i".split(' ') { tab.press(key) }
  expect text_of(tab, "#tally dd") == "1 | 0 | 0 | 0" and state_of(tab, "spoon") == "back in 5"
}

test "a plate's key belongs to its hook, and not to its order's number" {
  tab = start_training()
  plate_scramble_on_toast(tab)
  tab.press("1")
  wait(1s)
  tab.press("1")
  expect text_of(tab, "#plate-2 kbd") == "1" and is_holding(tab)
}

test "Enter picks up what has the focus, and Escape lets go" {
  tab = start_training()
  tab.press_in(css("#crate-fish"), "enter")
  expect is_holding(tab)
  tab.press("escape")
  expect not is_holding(tab)
}

test "nothing can be cooked while the night is paused" {
  tab = start_training()
  for key in ["p", "j", "y"] { tab.press(key) }
  tab.click("Back to work")
  expect state_of(tab, "iron_pan") == "clean"
}

test "a finished plate can be binned by keyboard, with Enter on it and then K" {
  tab = start_training()
  plate_scramble_on_toast(tab)
  for _ in 0..40 {
    if not tab.is_focused(css("#plate-1")) { tab.press("tab") }
  }

  expect tab.is_focused(css("#plate-1")) and tab.is_enabled("Serve order 1")
  tab.press("enter")
  tab.press("k")
  expect tab.is_disabled("Serve order 1") and text_of(tab, "#tally dd") == "0 | 0 | 0 | 0"
}
