// A guest's allergies, on their ticket and in their case.
import test_tabs { BrowserTab, css, wait }
import ./player { LoadedDice, start_night, tap, text_of }
import ./screens { is_within, resize, tight_screens }
import ./state/dice { Dice }

with test_tabs

// On this Saturday, the first four guests have three, one, no and two allergies.
const mixed_crowd = LoadedDice { always: 10 }

fn full_rail() -> BrowserTab {
  tab = start_night("Saturday")
  wait(34s)
  tab
}

test "each ticket shows all of its own guest's allergies" with Dice = mixed_crowd {
  tab = full_rail()
  expect text_of(tab, "#order-1 .forbids > *") == "No nuts | No fish | No raw egg"
  expect text_of(tab, "#order-2 .forbids > *") == "No nuts"
  expect text_of(tab, "#order-3 .forbids > *") == "No allergies"
  expect text_of(tab, "#order-4 .forbids > *") == "No fish | No raw egg"
}

test "a returned plate is blamed only for the allergy that was on it" with Dice = mixed_crowd {
  tab = start_night("Saturday")
  tap(tab, "crate-fish tool-oak_board tool-oak_board bin")
  tap(tab, "crate-potato tool-oak_board tool-oak_board tool-copper_pan")
  tap(tab, "crate-tomato tool-iron_pan tool-spoon tool-iron_pan")
  wait(3s)
  tap(tab, "tool-iron_pan plate-1 tool-copper_pan plate-1")
  tab.click("Serve order 1")
  expect text_of(tab, "dialog h2") == "Who touched the oak board?"
  expect text_of(tab, ".finding") == "Order 1 (Patatas bravas) came back at 0:03 with fish on it."
  expect text_of(tab, ".chain figcaption") == "fish | oak board | potato | plate"
}

// A ticket is masked to its torn edge, so what spilled over it couldn't be seen.
test "three allergies fit on a ticket, on a phone too" with Dice = mixed_crowd {
  set_time_limit(2m)  // It needs Chromium.
  tab = full_rail()
  for screen in tight_screens {
    resize(tab, screen)
    paper = tab.bounding_box(css("#order-1 .ticket"))
    labels = tab.bounding_boxes(css("#order-1 .forbids b"))
    expect labels.size == 3
    for label in labels { expect is_within(label, paper) }
    expect is_within(tab.bounding_box(css("#bin")), screen.box())
  }
}

test "with the real dice, another night has other guests" {
  first = text_of(full_rail(), ".ticket h2, .forbids")
  expect text_of(full_rail(), ".ticket h2, .forbids") != first
}
