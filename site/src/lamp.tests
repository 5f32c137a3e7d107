// Where the lamp's labels go on a phone.
import test_tabs { css, wait }
import ./player { spread_three_traces, start_training, tap }
import ./screens { handheld_screens, resize }

with test_tabs

test "three traces leave the spoon's name and the tomato sauce in sight" {
  set_time_limit(2m)  // It needs Chromium.
  tab = start_training()
  resize(tab, :phone)
  spread_three_traces(tab)
  wait(4s)
  for (tool, part) in [("#tool-spoon", "> b"), ("#tool-iron_pan", "svg .pop")] {
    labels = tab.bounding_boxes(css("{tool} .lamp .trace"))
    seen = tab.bounding_box(css("{tool} {part}"))
    expect labels.size == 3 and not labels.any(label => label.overlaps(seen))
  }
}

test "with every trace on everything, no label covers anything, and each can be read" {
  set_time_limit(2m)  // It needs Chromium.
  tab = start_training()
  for food in ["egg", "fish", "nuts"] { tap(tab, "crate-{food} tool-oak_board tool-oak_board bin") }
  for tool in ["knife", "cleaver", "spoon"] {
    tap(tab, "crate-avocado tool-oak_board tool-{tool} tool-oak_board tool-oak_board bin")
  }

  for tool in ["green_board", "iron_pan", "copper_pan"] {
    tap(tab, "crate-bread tool-oak_board tool-oak_board tool-{tool}")
  }

  wait(3s)
  tap(tab, "tool-copper_pan plate-1")
  wait(1s)
  for screen in handheld_screens {
    resize(tab, screen)
    labels = tab.bounding_boxes(css(".lamp .trace"))
    parts = tab.bounding_boxes(css(".station > :is(svg, b, .state), .ticket, .serve"))
    expect labels.size == 3 * 8
    for label in labels {
      expect not parts.any(part => part.overlaps(label))
      expect labels.count(other => other.overlaps(label)) == 1
    }

    expect Set.of(tab.texts(css("#tool-spoon .lamp .trace"))).size == 3
  }
}
