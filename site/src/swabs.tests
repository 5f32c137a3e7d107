// What a swab excuses. In each test, all but one thing is in the sink when the inspector arrives.
import test_tabs { BrowserTab, css, wait }
import ./player { start_training, tap, text_of }
import ./rules/things { Tool }

with test_tabs

// Returns at 1:00, with toast on the plate for Scramble on toast.
fn toast_in_pan_after(ingredient: Str) -> BrowserTab {
  tab = start_training()
  tap(tab, "crate-{ingredient} tool-iron_pan tool-iron_pan bin crate-bread tool-iron_pan")
  wait(3s)
  tap(tab, "tool-iron_pan plate-1")
  wait(56s)
  for tool in Tool.all { tap(tab, "tool-{tool.name} sink") }
  wait(1s)
  tab
}

test "eggy toast passes on the plate for Scramble on toast, and the chef leaves it be" {
  tab = toast_in_pan_after("egg")
  expect tab.count(css("#plate-1 .suspicion")) == 1
  expect text_of(tab, "#remark") == "Chef: Hold on a moment. Breathe."
  wait(3s)
  expect text_of(tab, "#inspector") == "The plate for order 1 passes. For now."
  expect tab.count(css("dialog")) == 0
}

test "fishy toast fails there, although that guest has no allergies" {
  tab = toast_in_pan_after("fish")
  expect text_of(tab, "#remark")
    == "Chef: We can't use the plate for order 1 like that. Drag it to the bin."
  wait(3s)
  expect text_of(tab, ".finding") == "A swab at 1:03 found fish on the plate for order 1."
}

test "a fresh fish on a fishy board passes" {
  tab = start_training()
  tap(tab, "crate-fish tool-oak_board tool-oak_board bin crate-fish tool-oak_board")
  wait(59s)
  for tool in Tool.all {
    if tool != :oak_board { tap(tab, "tool-{tool.name} sink") }
  }

  wait(4s)
  expect text_of(tab, "#inspector") == "The oak board passes. For now."
}
