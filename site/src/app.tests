// Cooking, washing and serving by taps, and what the tickets show.
import test_tabs { css, wait }
import ./player { is_holding, plate_scramble_on_toast, start_training, state_of, tap, text_of }

with test_tabs

test "a tomato is sliced, and the knife is away for five seconds while it's washed" {
  tab = start_training()
  tap(tab, "crate-tomato tool-oak_board tool-knife tool-oak_board")
  expect state_of(tab, "oak_board") == "sliced tomato"
  expect state_of(tab, "knife") == "used" and state_of(tab, "cleaver") == "clean"
  tap(tab, "tool-knife sink tool-spoon sink")
  wait(2s)
  expect state_of(tab, "knife") == "back in 3" and state_of(tab, "spoon") == "back in 8"
  expect text_of(tab, "#sink .state") == "washing 2"
  tap(tab, "tool-knife")
  wait(3s)
  expect state_of(tab, "knife") == "clean" and not is_holding(tab)
}

test "holding something lights up the places that will take it" {
  tab = start_training()
  tap(tab, "crate-egg crate-avocado")
  expect text_of(tab, ".accepting b") == "Oak board | Green board" and is_holding(tab)
  tap(tab, "crate-avocado")
  expect tab.count(css(".accepting")) == 0
}

test "a ticket gives its recipe, and can be served once it's complete" {
  tab = start_training()
  expect text_of(tab, ".ticket li") == "egg pan+spoon | bread pan"
  expect text_of(tab, ".forbids") == "No allergies" and tab.is_disabled("Serve order 1")
  plate_scramble_on_toast(tab)
  expect tab.count(css("li.done")) == 2
  expect text_of(tab, ".wait") == "117s" and text_of(tab, "[role=timer]") == "0:03"
  tab.click("Serve order 1")
  expect text_of(tab, "#tally dd") == "1 | 0 | 0 | 0"
  wait(1s)
  expect text_of(tab, ".ticket h2") == "Avocado toast" and text_of(tab, ".forbids") == "No raw egg"
}

test "a plate shows only what's been put on it, and the bar shows the patience that's left" {
  tab = start_training()
  tap(tab, "crate-bread tool-iron_pan")
  wait(30s)
  expect tab.count(css("#plate-1 svg .pop")) == 0
  tap(tab, "tool-iron_pan plate-1")
  expect tab.count(css("#plate-1 svg .pop")) == 1
  expect tab.name_of(css("#plate-1")) == "Plate for order 1: toast"
  expect tab.attribute(css(".patience div"), "style")?.contains("75%") == true
}

test "a plate that's taken to the sink is replaced at once, by a clean one" {
  tab = start_training()
  plate_scramble_on_toast(tab)
  expect text_of(tab, "#plate-1 .lamp") == "raw egg" and tab.count(css("li.done")) == 2
  tap(tab, "plate-1 sink")
  expect tab.count(css("#plate-1 .lamp .trace")) == 0 and tab.count(css("li.done")) == 0
  expect tab.is_disabled("Serve order 1")
  expect text_of(tab, "#sink .state") == "empty" and text_of(tab, ".wait") == "117s"
}

// It's the class `hurry` that colors the time.
test "a ticket's time turns red for its last twelve seconds" {
  set_time_limit(2m)  // It plays for long.
  tab = start_training()
  wait(107s)
  expect text_of(tab, "#order-1 .wait") == "13s" and tab.count(css(".hurry .wait")) == 0
  wait(1s)
  expect text_of(tab, "#order-1 .wait") == "12s" and tab.count(css("#order-1.hurry .wait")) == 1
}

test "a guest who walks out takes their plate, and the other tickets stay where they are" {
  set_time_limit(2m)  // It plays for long.
  tab = start_training()
  tap(tab, "plate-1")
  expect is_holding(tab)
  wait(120s)
  expect text_of(tab, "#remark") == "Order 1 got tired of waiting, and left."
  expect text_of(tab, "#tally dd") == "0 | 0 | 1 | 0" and not is_holding(tab)
  expect text_of(tab, ".hook:nth-child(2) h2") == "Avocado toast"
  expect text_of(tab, "#closing") == "Last orders!"
}

test "random clicks and keys never break the page" {
  set_time_limit(2m)  // It needs Chromium.
  start_training().run_random_steps(60)
}
