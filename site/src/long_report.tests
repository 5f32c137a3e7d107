// A report with many cases: its chart's numbered marks, and its tabs.
import test_tabs { BrowserTab, css, wait }
import ./player {
  LoadedDice, carry_on, cook_without_washing, finish_night, soil_spoon, start_night, start_training,
  tap, text_of, wait_until, wash_at,
}
import ./state/dice { Dice }

with test_tabs

const screens = [(1280, 800), (375, 667)]

test "a plate that fails its swab and comes back in the same second has two marks" {
  set_time_limit(240s)
  tab = start_training()
  soil_spoon(tab)
  wait_until(tab, 46)
  tap(tab, "crate-avocado tool-oak_board tool-spoon tool-oak_board crate-bread tool-copper_pan")
  wait_until(tab, 50)
  tap(tab, "tool-oak_board plate-2 tool-copper_pan plate-2")
  wash_at(tab, 59, "oak_board green_board knife cleaver spoon iron_pan copper_pan")
  wait_until(tab, 63)
  carry_on(tab)
  tab.click("Serve order 2")
  _ = finish_night(tab)
  for (width, height) in screens {
    tab.resize(width, height)
    [first, second] = tab.bounding_boxes(css("#lane-plates button")) else panic("it has two marks")
    expect first.x == second.x and not first.overlaps(second)
    tab.click("Show case 2")
    expect text_of(tab, ".finding")
      == "Order 2 (Avocado toast) came back at 1:03 with raw egg on it."
    tab.click("Show case 1")
    expect text_of(tab, ".finding") == "A swab at 1:03 found raw egg on the plate for order 2."
  }
}
