// Training's chef and lamp.
import test_tabs { BrowserTab, css, open_tab, wait }
import ./player { plate_scramble_on_toast, start_training, state_of, tap, text_of }

with test_tabs

fn drag(tab: BrowserTab, from: Str, to: Str) { tab.drag(css("#{from}"), css("#{to}")) }

test "the example in README.md plays out as it's told" {
  set_time_limit(2m)  // It needs Chromium.
  tab = start_training()
  expect text_of(tab, ".ticket h2") == "Scramble on toast"
  drag(tab, "crate-egg", "tool-iron_pan")
  drag(tab, "tool-spoon", "tool-iron_pan")
  expect text_of(tab, "#tool-spoon .lamp") == "raw egg"

  drag(tab, "crate-bread", "tool-copper_pan")
  wait(3s)
  for pan in ["tool-iron_pan", "tool-copper_pan"] { drag(tab, pan, "plate-1") }
  tab.click("Serve order 1")

  wait(3s)
  expect text_of(tab, ".ticket h2, .forbids") == "Avocado toast | No raw egg"
  expect text_of(tab, "#remark") == "Chef: The spoon has raw egg on it. Drag it to the sink."
  drag(tab, "crate-avocado", "tool-oak_board")
  drag(tab, "tool-spoon", "tool-oak_board")

  drag(tab, "crate-bread", "tool-copper_pan")
  wait(3s)
  for surface in ["tool-oak_board", "tool-copper_pan"] { drag(tab, surface, "plate-2") }
  tab.click("Serve order 2")
  expect text_of(tab, "dialog :is(h2, .stamp)") == "Who touched the spoon? | Returned"
  expect text_of(tab, ".chain figcaption") == "egg | spoon | avocado | plate"
}

test "the chef talks the cook through the first order" {
  tab = start_training()
  expect text_of(tab, "#remark") == "Chef: Drag the egg to the iron pan."
  expect text_of(tab, ".suggested b") == "Iron pan | Egg"
  plate_scramble_on_toast(tab)
  expect text_of(tab, "#remark") == "Chef: Order 1 is ready. Press Serve."
  tab.click("Serve order 1")
  wait(4s)
  expect text_of(tab, "#remark") == "Chef: The spoon has raw egg on it. Drag it to the sink."
}

test "the lamp shows where the egg went, and that washing clears only the spoon" {
  tab = start_training()
  plate_scramble_on_toast(tab)
  expect text_of(tab, "#tool-spoon .lamp") == "raw egg" and tab.count(css(".lamp .trace")) == 3
  tap(tab, "tool-spoon sink")
  wait(5s)
  expect text_of(tab, "#plate-1 .lamp, #tool-iron_pan .lamp") == "raw egg | raw egg"
  expect tab.count(css(".lamp .trace")) == 2
}

test "the lamp shows all that a tool carries" {
  tab = start_training()
  for food in ["egg", "fish", "nuts"] { tap(tab, "crate-{food} tool-oak_board tool-oak_board bin") }
  expect text_of(tab, "#tool-oak_board .lamp .trace") == "nuts | fish | raw egg"
  expect state_of(tab, "oak_board") == "used"
}

test "on a real night, traces are invisible and the chef is silent" {
  set_time_limit(2m)  // It needs Chromium.
  tab = open_tab("/")
  tab.click("Play Tuesday")
  tap(tab, "crate-egg tool-iron_pan")
  expect tab.count(css(".lamp, .suggested")) == 0 and text_of(tab, "#remark") == ""
}
