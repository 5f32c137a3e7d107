// Dragging, by mouse and by finger.
import test_tabs { css, wait }
import ./player {
  is_holding, plate_scramble_on_toast, start_night, start_training, state_of, tap, text_of,
}

with test_tabs

test "food is dragged from its crate to a pan, and from there to anywhere on its ticket" {
  tab = start_training()
  tab.drag(css("#crate-bread"), css("#tool-iron_pan"))
  expect state_of(tab, "iron_pan") == "cooking…" and not is_holding(tab)
  wait(3s)
  tab.drag(css("#tool-iron_pan"), css(".ticket h2"))
  expect text_of(tab, "li.done") == "bread pan"
  tap(tab, "tool-iron_pan sink")
  expect state_of(tab, "iron_pan") == "back in 5"
}

test "what's carried over a board and dropped on the wall touches nothing" {
  tab = start_training()
  tab.hover(css("#crate-nuts"))
  tab.pointer_down()
  tab.point_at(css("#tool-oak_board"), 50.0, 50.0)
  expect tab.count(css(".carried")) == 1 and text_of(tab, ".aimed b") == "Oak board"
  tab.point_at(css("h1"), 5.0, 5.0)
  tab.pointer_up()
  expect tab.count(css(".carried")) == 0 and not is_holding(tab)
  expect state_of(tab, "oak_board") == "clean"
}

test "a second finger doesn't disturb a drag, and an interrupted drag drops nothing" {
  tab = start_training()
  tab.finger_down(css("#crate-fish"), 30.0, 30.0)
  tab.finger_move(css("#tool-oak_board"), 50.0, 50.0)
  tab.finger_down(css("#crate-egg"), 30.0, 30.0, finger: 2)
  tab.finger_up(finger: 2)
  tab.finger_up()
  expect state_of(tab, "oak_board") == "fish"

  tab.finger_down(css("#crate-egg"), 30.0, 30.0)
  tab.finger_move(css("#tool-green_board"), 50.0, 50.0)
  tab.cancel_touch()
  expect state_of(tab, "green_board") == "clean" and not is_holding(tab)
}

test "a tap that slides is still a tap, but what's carried off and brought back is put down" {
  tab = start_training()
  tap(tab, "crate-nuts")
  tab.point_at(css("#tool-oak_board"), 50.0, 50.0)
  tab.pointer_down()
  tab.point_at(css("#tool-oak_board"), 70.0, 60.0)
  tab.pointer_up()
  expect state_of(tab, "oak_board") == "nuts" and not is_holding(tab)

  tab.pointer_down()
  tab.point_at(css("#bin"), 20.0, 20.0)
  tab.point_at(css("#tool-oak_board"), 50.0, 50.0)
  tab.pointer_up()
  expect state_of(tab, "oak_board") == "nuts" and not is_holding(tab)
}

test "a press that slides counts only if it's let go over its button" {
  set_time_limit(2m)  // It needs Chromium.
  tab = start_training()
  plate_scramble_on_toast(tab)
  for (button, effect) in [
    (".serve", "#remark.tone-good"), ("#sound", "#sound[aria-pressed=true]"), ("#pause", "dialog"),
  ] {
    for end in ["h1", button] {
      tab.point_at(css(button), 10.0, 15.0)
      tab.pointer_down()
      tab.point_at(css(end), 25.0, 15.0)
      tab.pointer_up()
      expect tab.is_visible(css(effect)) == (end == button)
    }
  }
}

test "a finger can still cook after the plate that it was dragging has left with its guest" {
  set_time_limit(2m)  // It needs Chromium.
  tab = start_night("Saturday")
  wait(43s)
  tab.finger_down(css("#plate-1"), 30.0, 30.0)
  tab.finger_move(css("h1"), 5.0, 5.0)
  wait(1s)
  tab.finger_up()
  expect text_of(tab, "#tally dd") == "0 | 0 | 1 | 0"

  tab.finger_down(css("#crate-fish"), 30.0, 30.0)
  tab.finger_move(css("#tool-oak_board"), 50.0, 50.0)
  tab.finger_up()
  expect state_of(tab, "oak_board") == "fish"
}
