// Several fingers at once.
import test_tabs { BrowserTab, css, wait }
import ./player {
  LoadedDice, is_holding, plate_scramble_on_toast, start_night, start_training, state_of, tap,
  text_of,
}
import ./screens { resize }
import ./state/dice { Dice }

with test_tabs

// This goes by position, since a step refuses to aim at a button that's still disabled.
fn touch(tab: BrowserTab, selector: Str, finger: Int) {
  box = tab.bounding_box(css(selector))
  tab.finger_down(css(".wall"), box.x + 20.0, box.y + 20.0, finger: finger)
}

test "two thumbs put a fish on the oak board, whichever lifts first" {
  set_time_limit(2m)  // It needs Chromium.
  tab = start_training()
  touch(tab, "#crate-fish", 1)
  touch(tab, "#tool-oak_board", 2)
  for finger in each([1, 2], [2, 1]) { tab.finger_up(finger: finger) }
  expect state_of(tab, "oak_board") == "fish" and not is_holding(tab)
}

fn kitchen_of(tab: BrowserTab) -> Text {
  text_of(tab, ".state, .station[aria-pressed=true] b, li.done, #tally dd, dialog h2")
}

// Only the toast is still to be plated.
fn nearly_ready() -> BrowserTab {
  tab = start_training()
  tap(tab, "crate-egg tool-iron_pan tool-spoon tool-iron_pan crate-bread tool-copper_pan")
  wait(3s)
  tap(tab, "tool-iron_pan plate-1")
  tab
}

test "however three taps overlap, they do what three clicks do in turn" {
  set_time_limit(10m)  // It has many runs in Chromium.
  targets = each(
    ["#crate-fish", "#tool-oak_board", "#tool-knife"],
    ["#crate-fish", "#tool-oak_board", "#tool-oak_board"],
    ["#crate-fish", "h1", "#tool-oak_board"],
    ["#tool-copper_pan", "#plate-1", ".serve"],
    ["#crate-fish", "[aria-label=Pause]", "#tool-oak_board"],
  )
  clicked = nearly_ready()
  for target in targets {
    if not clicked.is_visible("Paused") { clicked.click(css(target)) }
  }

  expected = kitchen_of(clicked)
  clicked.close()

  // Each finger is named as it comes down, and again as it lifts.
  tab = nearly_ready()
  var down = Set<Int>()
  for digit in each("121323", "122331", "123321", "123213").bytes {
    finger = Int(digit - '0')
    if down.has(finger) {
      tab.finger_up(finger: finger)
    } else {
      touch(tab, targets[finger - 1], finger)
    }

    down.add(finger)
  }

  expect kitchen_of(tab) == expected
}

test "overlapping taps count even if one of them slides a little" {
  set_time_limit(2m)  // It needs Chromium.
  sliding = each(1, 2)
  tab = start_training()
  for i, target in ["#crate-fish", "#tool-oak_board"] {
    touch(tab, target, i + 1)
    if i + 1 == sliding { tab.finger_move(css(target), 45.0, 40.0, finger: sliding) }
  }

  for finger in each([1, 2], [2, 1]) { tab.finger_up(finger: finger) }
  expect state_of(tab, "oak_board") == "fish" and not is_holding(tab)
}

test "once a finger is dragging, another does nothing, whenever it came down or lifts" {
  set_time_limit(10m)  // It has many runs in Chromium.
  other = each("#crate-egg", ".serve")
  (comes_first, lifts_first) = each((true, true), (true, false), (false, true), (false, false))
  tab = start_training()
  plate_scramble_on_toast(tab)
  if comes_first { touch(tab, other, 2) }
  touch(tab, "#crate-fish", 1)
  tab.finger_move(css("#tool-oak_board"), 50.0, 50.0)
  if not comes_first { touch(tab, other, 2) }
  for finger in if lifts_first { [2, 1] } else { [1, 2] } { tab.finger_up(finger: finger) }
  expect state_of(tab, "oak_board") == "fish" and not is_holding(tab)
  expect text_of(tab, "#tally dd") == "0 | 0 | 0 | 0"
}

test "taps don't wait for a finger whose plate has left" {
  set_time_limit(2m)  // It needs Chromium.
  tab = start_night("Saturday")
  wait(43s)
  touch(tab, "#plate-1", 1)
  for target in ["#crate-fish", "#tool-oak_board"] {
    touch(tab, target, 2)
    tab.finger_up(finger: 2)
  }

  expect state_of(tab, "oak_board") == "clean"
  wait(1s)
  expect state_of(tab, "oak_board") == "fish"
}

test "a finger still counts if an earlier tap changes the food under it" {
  set_time_limit(2m)  // It needs Chromium.
  tab = start_training()
  tap(tab, "crate-tomato tool-oak_board tool-knife")
  touch(tab, "#tool-oak_board", 1)
  tab.finger_down(css("#tool-oak_board > svg"), 0.0, 0.0, finger: 2)
  for finger in [1, 2] { tab.finger_up(finger: finger) }
  expect text_of(tab, ".station[aria-pressed=true] .state") == "sliced tomato"
}

test "a lone tap counts once, and doesn't also land on the dialog that it opens" {
  set_time_limit(2m)  // It needs Chromium.
  tab = start_training()
  tab.tap(css("#crate-fish"))
  tab.tap("Sound")
  expect is_holding(tab) and tab.attribute("Sound", "aria-pressed") == "true"
  tab.tap("Pause")
  expect tab.is_focused("Back to work")
}

// This Saturday's first guest has all three allergies.
test "a tap on Serve doesn't also land on the case that it opens"
    with Dice = LoadedDice { always: 10 } {
  set_time_limit(2m)  // It needs Chromium.
  tab = start_night("Saturday")
  resize(tab, :phone)
  for food in ["egg", "fish", "nuts"] { tap(tab, "crate-{food} tool-iron_pan tool-iron_pan bin") }
  tap(tab, "crate-potato tool-copper_pan crate-tomato tool-iron_pan tool-spoon tool-iron_pan")
  wait(3s)
  tap(tab, "tool-iron_pan plate-1 tool-copper_pan plate-1")
  tab.tap("Serve order 1")
  expect tab.is_focused("Carry on") and tab.bounding_box(css("dialog h2")).y > 0.0
}
