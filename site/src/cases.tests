// How a case reads, and reaching each of its chains. blame.tests has what Sunday adds.
import test_tabs { BrowserTab, css, wait }
import ./player {
  carry_on, finish_night, serve_eggy_guacamole, spread_three_traces, start_training, tap, text_of,
}
import ./rules/traces { Trace }
import ./screens { Screen, resize }

with test_tabs

test "a returned plate unrolls its chain, and the clock waits" {
  tab = start_training()
  serve_eggy_guacamole(tab)
  expect text_of(tab, "dialog h2") == "Who touched the spoon?"
  expect text_of(tab, ".finding") == "Order 2 (Avocado toast) came back at 0:09 with raw egg on it."
  expect text_of(tab, ".chain figcaption") == "egg | spoon | avocado | plate"
  expect tab.texts(css(".chain p")) == [
    "raw egg It began here.",
    "0:00 The spoon dug into the egg.",
    "0:06 The spoon dug into the avocado.",
    "0:09 The avocado went onto the plate.",
  ]
  wait(30s)
  carry_on(tab)
  expect text_of(tab, "[role=timer]") == "0:09" and text_of(tab, "#tally dd") == "1 | 1 | 0 | 0"
}

test "a swab that finds two traces shows a chain for each" {
  tab = start_training()
  tap(tab, "crate-fish tool-green_board tool-green_board bin")
  wait(2s)
  tap(tab, "crate-nuts tool-green_board tool-spoon tool-green_board")
  wait(61s)
  expect text_of(tab, ".finding") == "A swab at 1:03 found nuts and fish on the spoon."
  expect text_of(tab, "dialog h2") == "Who touched the spoon?"
  expect text_of(tab, ".chain.trace-nuts figcaption") == "nuts | spoon"
  expect text_of(tab, ".chain.trace-fish figcaption") == "fish | green board | nuts | spoon"
  expect text_of(tab, ".chain.trace-fish time") == "0:00 | 0:02 | 0:02"
  tab.press("escape")
  expect text_of(tab, "#tally dd") == "0 | 0 | 0 | 1"
  expect text_of(tab, "#inspector") == "The spoon goes in my report."
}

test "a case is named for its last tool, and each photograph is of the thing that it names" {
  tab = start_training()
  outlines = ["crate-egg", "tool-oak_board", "crate-avocado", "tool-spoon"].map(
    id => tab.attribute(css("#{id} path:first-of-type"), "d") else panic("each has an outline")
  )
  tap(tab, "crate-egg tool-oak_board tool-oak_board bin")
  tap(tab, "crate-avocado tool-oak_board tool-spoon tool-oak_board")
  wait(63s)
  expect text_of(tab, "dialog h2") == "Who touched the spoon?"
  expect text_of(tab, ".chain figcaption") == "egg | oak board | avocado | spoon"
  for i, outline in outlines {
    expect tab.attribute(css(".chain li:nth-child({i + 1}) figure path:first-of-type"), "d")
      == outline
  }
}

test "two tomatoes are told apart, and each keeps its name in every chain" {
  tab = start_training()
  spread_three_traces(tab)
  wait(63s)
  expect text_of(tab, ".chain.trace-fish figcaption")
    == "fish | oak board | first tomato | green board | second tomato | spoon"
  expect tab.texts(css(".chain.trace-fish p")) == [
    "fish It began here.",
    "0:00 The fish landed on the oak board.",
    "0:00 The first tomato landed on the oak board.",
    "0:00 The first tomato landed on the green board.",
    "0:00 The second tomato landed on the green board.",
    "0:00 The spoon dug into the second tomato.",
  ]
  expect text_of(tab, ".chain.trace-nuts figcaption")
    == "nuts | green board | second tomato | spoon"
  expect text_of(tab, ".chain.trace-egg figcaption") == "egg | iron pan | second tomato | spoon"
}

test "foods are numbered as they left the crate, counting only those in the case" {
  tab = start_training()
  tap(tab, "crate-tomato tool-oak_board tool-oak_board bin crate-tomato tool-green_board")
  tap(tab, "crate-fish tool-oak_board tool-oak_board bin")
  tap(tab, "crate-tomato tool-oak_board tool-knife tool-oak_board tool-knife tool-green_board")
  tap(tab, "tool-oak_board bin tool-oak_board sink")
  wait(5s)
  tap(tab, "tool-green_board tool-oak_board tool-oak_board bin")
  tap(tab, "crate-potato tool-oak_board tool-spoon tool-oak_board")
  wait(58s)
  expect text_of(tab, ".chain figcaption")
    == "fish | oak board | second tomato | knife | first tomato | oak board | potato | spoon"
}

// Pointing fails if the photograph is covered, cut off or outside the window.
fn expect_start_in_view(tab: BrowserTab, trace: Str) {
  photograph = css(".chain.trace-{trace} li:first-child figure")
  box = tab.bounding_box(photograph)
  for y in [15.0, box.height - 15.0] { tab.point_at(photograph, 20.0, y) }
  expect tab.bounding_box(photograph) == box
}

test "the last of three chains is one click away" {
  set_time_limit(2m)  // It needs Chromium.
  screen = each(Screen.laptop, Screen.phone)
  tab = start_training()
  resize(tab, screen)
  spread_three_traces(tab)
  wait(67s)
  expect text_of(tab, ".case-file button") == "nuts | fish | raw egg"
  for button in tab.bounding_boxes(css(".case-file button")) {
    expect 0.0 < button.y < F64(screen.height) / 2.0 and button.x + button.width < F64(screen.width)
  }

  tab.click("raw egg")
  expect_start_in_view(tab, "egg")
}

// Goes through the buttons by Shift and Tab, starting from the last.
fn visit_every_chain(tab: BrowserTab) {
  for trace in Trace.all.reversed() {
    expect tab.is_focused(trace.label)
    tab.press("enter")
    expect_start_in_view(tab, trace.name)
    tab.press("shift+tab")
  }
}

test "the keys bring any chain into view, on any screen, and in the report too" {
  set_time_limit(10m)  // It plays a whole night.
  screen = each(Screen.laptop, Screen.phone, Screen.large_phone_on_side)
  tab = start_training()
  resize(tab, screen)
  spread_three_traces(tab)
  wait(67s)
  tab.press("shift+tab")
  visit_every_chain(tab)
  _ = finish_night(tab)
  tab.focus("raw egg")
  visit_every_chain(tab)
}

test "Enter still closes a case that has buttons, and a lone chain has none" {
  tab = start_training()
  spread_three_traces(tab)
  wait(64s)
  expect tab.count(css(".case-file button")) == 3
  tab.press("enter")
  expect tab.count(css("dialog")) == 0

  other = start_training()
  serve_eggy_guacamole(other)
  expect other.count(css(".chain")) == 1 and other.count(css(".case-file button")) == 0
}
