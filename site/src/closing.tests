// Which presses close a case.
import test_tabs { BrowserTab, css, wait }
import ./player { is_holding, start_training, tap, text_of }

with test_tabs

// Returns half a second before the spoon's case opens, at 1:03.
fn await_case() -> BrowserTab {
  tab = start_training()
  tap(tab, "crate-egg tool-iron_pan tool-spoon tool-iron_pan")
  wait(62500ms)
  tab
}

fn is_open(tab: BrowserTab) -> Bool { tab.is_visible("Who touched the spoon?") }

test "a case outlasts the presses of its first second, and a new Escape closes it" {
  tab = await_case()
  wait(1s)
  for key in ["escape", "enter"] {
    tab.press(key)
    expect is_open(tab)
  }

  tab.click("Carry on")
  tab.key_down("enter")
  for _ in 0..4 {
    wait(500ms)
    tab.key_repeat("enter")
  }

  tab.key_up("enter")
  expect is_open(tab) and text_of(tab, "[role=timer]") == "1:03"
  tab.press("escape")
  expect not is_open(tab) and not is_holding(tab)
}
