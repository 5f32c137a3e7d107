import test_tabs { css, wait }
import ./player { LoadedDice, start_night, start_training, tap, text_of }
import ./state/dice { Dice }

with test_tabs

test "a night that's left just after its last guest still has its result" {
  tab = start_training()
  wait(210s)
  expect text_of(tab, "#tally dd") == "0 | 0 | 3 | 0" and text_of(tab, ".ticket") == ""
  tab.reload()
  expect text_of(tab, ".night-training .best") == "F Best: 0, with 0 fed"
}

// This Tuesday's last guest wants fish and chips with no nuts, and is alone from 2:55.
test "the last plate counts toward the result at once, even if its case is never closed"
    with Dice = LoadedDice { always: 0 } {
  is_nutty = each(true, false)
  tab = start_night("Tuesday")
  wait(175s)
  if is_nutty { tap(tab, "crate-nuts tool-iron_pan tool-iron_pan bin") }
  tap(tab, "crate-fish tool-iron_pan crate-potato tool-copper_pan")
  wait(3s)
  tap(tab, "tool-iron_pan plate-7 tool-copper_pan plate-7")
  expect tab.stored(:local, "records") is none
  tab.click("Serve order 7")
  expect tab.is_visible(css("dialog")) == is_nutty
  tab.reload()
  expect text_of(tab, ".night-tuesday .best")
    == if is_nutty { "F Best: 0, with 0 fed" } else { "F Best: 14, with 1 fed" }
}
