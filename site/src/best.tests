// The best result that's kept for each night.
import test_tabs { css, wait }
import ./player { LoadedDice, finish_night, start_night, start_training, tap, text_of }
import ./state/dice { Dice }

with test_tabs

test "a night that's left just after its last guest still has its result" {
  tab = start_training()
  wait(210s)
  expect text_of(tab, "#tally dd") == "0 | 0 | 3 | 0" and text_of(tab, ".ticket") == ""
  tab.reload()
  expect text_of(tab, ".night-training .best") == "F Best: 0, with 0 fed"
}

// This Tuesday's last guest wants fish and chips with no nuts, and is alone from 2:55.
test "the last plate counts toward the result at once, even if its case is never closed"
    with Dice = LoadedDice { always: 0 } {
  is_nutty = each(true, false)
  tab = start_night("Tuesday")
  wait(175s)
  if is_nutty { tap(tab, "crate-nuts tool-iron_pan tool-iron_pan bin") }
  tap(tab, "crate-fish tool-iron_pan crate-potato tool-copper_pan")
  wait(3s)
  tap(tab, "tool-iron_pan plate-7 tool-copper_pan plate-7")
  expect tab.stored(:local, "records") is none
  tab.click("Serve order 7")
  expect tab.is_visible(css("dialog")) == is_nutty
  tab.reload()
  expect text_of(tab, ".night-tuesday .best")
    == if is_nutty { "F Best: 0, with 0 fed" } else { "F Best: 14, with 1 fed" }
}

test "Sunday follows Saturday, and its result joins those that were saved before" {
  set_time_limit(10m)  // It plays a whole night.
  tab = start_night("Saturday")
  tab.store(:local, "records", `{"nights":{"friday":{"score":95,"fed":14}}}`)
  _ = finish_night(tab)
  tab.click("On to Sunday")
  expect text_of(tab, "h1, #closing, .wait") == "Sunday | Doors close at 3:00 | 55s"
  expect text_of(tab, ".ticket h2, .forbids") == "Bruschetta | No nuts"
  expect tab.count(css(".lamp")) == 0
  _ = finish_night(tab)
  expect text_of(tab, ".summary button") == "Play again | All nights"
  tab.reload()
  expect text_of(tab, ".night-friday .best") == "A Best: 95, with 14 fed"
  expect text_of(tab, ".night-sunday .best") == "F Best: 0, with 0 fed"
}
