// How a case reads.
import test_tabs { BrowserTab, css, wait }
import ./player {
  finish_night, serve_eggy_guacamole, spread_three_traces, start_training, tap, text_of,
}
import ./rules/traces { Trace }
import ./screens { Screen, resize }

with test_tabs

test "two tomatoes are told apart, and each keeps its name in every chain" {
  tab = start_training()
  spread_three_traces(tab)
  wait(63s)
  expect text_of(tab, ".chain.trace-fish figcaption")
    == "fish | oak board | first tomato | green board | second tomato | spoon"
  expect tab.texts(css(".chain.trace-fish p")) == [
    "fish It began here.",
    "0:00 The fish landed on the oak board.",
    "0:00 The first tomato landed on the oak board.",
    "0:00 The first tomato landed on the green board.",
    "0:00 The second tomato landed on the green board.",
    "0:00 The spoon dug into the second tomato.",
  ]
  expect text_of(tab, ".chain.trace-nuts figcaption")
    == "nuts | green board | second tomato | spoon"
  expect text_of(tab, ".chain.trace-egg figcaption") == "egg | iron pan | second tomato | spoon"
}

test "foods are numbered as they left the crate, counting only those in the case" {
  tab = start_training()
  tap(tab, "crate-tomato tool-oak_board tool-oak_board bin crate-tomato tool-green_board")
  tap(tab, "crate-fish tool-oak_board tool-oak_board bin")
  tap(tab, "crate-tomato tool-oak_board tool-knife tool-oak_board tool-knife tool-green_board")
  tap(tab, "tool-oak_board bin tool-oak_board sink")
  wait(5s)
  tap(tab, "tool-green_board tool-oak_board tool-oak_board bin")
  tap(tab, "crate-potato tool-oak_board tool-spoon tool-oak_board")
  wait(58s)
  expect text_of(tab, ".chain figcaption")
    == "fish | oak board | second tomato | knife | first tomato | oak board | potato | spoon"
}

// Pointing fails if the photograph is covered, cut off or outside the window.
fn expect_start_in_view(tab: BrowserTab, trace: Str) {
  photograph = css(".chain.trace-{trace} li:first-child figure")
  box = tab.bounding_box(photograph)
  for y in [15.0, box.height - 15.0] { tab.point_at(photograph, 20.0, y) }
  expect tab.bounding_box(photograph) == box
}

test "the last of three chains is one click away" {
  set_time_limit(120s)
  screen = each(Screen.laptop, Screen.phone)
  tab = start_training()
  resize(tab, screen)
  spread_three_traces(tab)
  wait(67s)
  expect text_of(tab, ".case-file button") == "nuts | fish | raw egg"
  for button in tab.bounding_boxes(css(".case-file button")) {
    expect 0.0 < button.y < F64(screen.height) / 2.0 and button.x + button.width < F64(screen.width)
  }

  tab.click("raw egg")
  expect_start_in_view(tab, "egg")
}

// Goes through the buttons by Shift and Tab, starting from the last.
fn visit_every_chain(tab: BrowserTab) {
  for trace in Trace.all.reversed() {
    expect tab.is_focused(trace.label)
    tab.press("enter")
    expect_start_in_view(tab, trace.name)
    tab.press("shift+tab")
  }
}

test "the keys bring any chain into view, on any screen, and in the report too" {
  set_time_limit(600s)
  screen = each(Screen.laptop, Screen.phone, Screen.large_phone_on_side)
  tab = start_training()
  resize(tab, screen)
  spread_three_traces(tab)
  wait(67s)
  tab.press("shift+tab")
  visit_every_chain(tab)
  _ = finish_night(tab)
  tab.focus("raw egg")
  visit_every_chain(tab)
}

test "Enter still closes a case that has buttons, and a lone chain has none" {
  tab = start_training()
  spread_three_traces(tab)
  wait(64s)
  expect tab.count(css(".case-file button")) == 3
  tab.press("enter")
  expect tab.count(css("dialog")) == 0

  other = start_training()
  serve_eggy_guacamole(other)
  expect other.count(css(".chain")) == 1 and other.count(css(".case-file button")) == 0
}
