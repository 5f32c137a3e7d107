// The line that explains a refused move, or says what a guest thought.
import test_tabs { BrowserTab, wait }
import ./player { plate_scramble_on_toast, start_night, start_training, state_of, tap, text_of }

with test_tabs

fn remark_after(tab: BrowserTab, taps: Str) -> Text {
  tap(tab, taps)
  text_of(tab, "#remark")
}

test "a mistake is explained, and touches nothing" {
  tab = start_training()
  tap(tab, "crate-avocado tool-iron_pan")
  expect text_of(tab, "#remark") == "We don't serve fried avocado."
  expect state_of(tab, "iron_pan") == "clean"
}

test "each refusal has its own remark" {
  tab = start_training()
  expect remark_after(tab, "crate-bread plate-1")
    == "That needs preparing first, on a board or in a pan."
  expect remark_after(tab, "tool-knife tool-oak_board")
    == "The oak board is empty. Food goes there first."
  expect remark_after(tab, "crate-potato tool-iron_pan tool-iron_pan plate-1")
    == "That's still cooking."
  expect remark_after(tab, "tool-iron_pan sink") == "Clear the iron pan first."
  wait(3s)
  expect remark_after(tab, "tool-iron_pan plate-1") == "That plate doesn't need chips."
  expect remark_after(tab, "tool-knife bin") == "That doesn't go there."
  expect remark_after(tab, "tool-oak_board sink crate-tomato tool-oak_board")
    == "The oak board is still in the sink."
}

test "a refusal stays up for three seconds, or until a move is allowed" {
  tab = start_night("Tuesday")
  tap(tab, "tool-knife bin")
  wait(2900ms)
  expect text_of(tab, "#remark") == "That doesn't go there."
  wait(100ms)
  expect text_of(tab, "#remark") == ""
  expect remark_after(tab, "tool-knife bin") == "That doesn't go there."
  expect remark_after(tab, "crate-bread tool-iron_pan") == ""
}

test "a guest's compliments stay up through the next move" {
  tab = start_training()
  plate_scramble_on_toast(tab)
  tab.click("Serve order 1")
  expect remark_after(tab, "tool-spoon sink") == "Order 1 sends compliments to the chef."
  expect state_of(tab, "spoon") == "back in 5"
}
