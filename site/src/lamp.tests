// Where the lamp's labels go on a phone.
import test_tabs { css, wait }
import ./player { spread_three_traces, start_training }

with test_tabs

test "three traces leave the spoon's name and the tomato sauce in sight" {
  set_time_limit(120s)
  tab = start_training()
  tab.resize(375, 667)
  spread_three_traces(tab)
  wait(4s)
  for (tool, part) in [("#tool-spoon", "> b"), ("#tool-iron_pan", "svg .pop")] {
    labels = tab.bounding_boxes(css("{tool} .lamp .trace"))
    seen = tab.bounding_box(css("{tool} {part}"))
    expect labels.size == 3 and not labels.any(label => label.overlaps(seen))
  }
}
