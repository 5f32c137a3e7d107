// What the report's chart shows. long_report.tests has its marks when they're crowded.
import test_tabs { BrowserTab, css }
import ./player {
  carry_on, finish_night, serve_eggy_guacamole, start_sunday, start_training, tap, text_of,
  wait_until,
}

with test_tabs

test "the chart shows how long each tool carried egg, and leads to the cases" {
  set_time_limit(10m)  // It plays a whole night.
  tab = start_training()
  serve_eggy_guacamole(tab)
  carry_on(tab)
  tap(tab, "tool-iron_pan sink")
  _ = finish_night(tab)

  // The last order comes at 1:40, and its guest leaves at 3:40, which is 220 seconds in.
  board = css("#lane-oak_board .stain")
  expect tab.count(css(".stain")) == 3
  expect tab.count(css(".lane")) == 8 and tab.count(css(".his-touch")) == 0
  expect tab.name_of(css("#lane-iron_pan .stain")) == "raw egg from 0:00 to 0:14"
  expect tab.name_of(board) == "raw egg from 0:06 to 3:40"
  expect tab.attribute(board, "x") == "{600.0 / 220.0}%"
  expect tab.attribute(board, "width") == "{21400.0 / 220.0}%"

  // The pan's wash is marked after its two touches, by the egg and the spoon.
  wash = css("#lane-iron_pan .track svg svg:nth-of-type(3)")
  expect tab.attribute(wash, "x") == "{1400.0 / 220.0}%"
  expect text_of(tab, "#lane-plates button") == "1"
  tab.click(css("#lane-spoon button:first-of-type[aria-label='Show case 2']"))
  expect text_of(tab, ".finding") == "A swab at 1:03 found raw egg on the spoon."
}

fn stained_from(tab: BrowserTab, lane: Str, trace: Str, time: Str) -> Bool {
  tab.count(css("#lane-{lane} .stain[aria-label^='{trace} from {time}']")) > 0
}

test "Sunday's chart has a row for his hands, and tells his touches from the cook's" {
  set_time_limit(10m)  // It plays a whole night.
  tab = start_sunday()
  wait_until(tab, 1)
  tap(tab, "crate-fish tool-oak_board")
  _ = finish_night(tab)
  expect text_of(tab, "#lane-hands .name") == "Apprentice's hands"
  expect stained_from(tab, "spoon", "nuts", "0:24") and stained_from(tab, "spoon", "fish", "0:24")
  expect stained_from(tab, "oak_board", "nuts", "0:24")
  expect stained_from(tab, "oak_board", "fish", "0:01")
  expect stained_from(tab, "hands", "nuts", "0:08")
  for trace in ["fish", "raw egg"] {
    expect not ["0:0", "0:1", "0:2"].any(time => stained_from(tab, "hands", trace, time))
  }

  // The board's first touch was the cook's, and its second was his.
  marks = "#lane-oak_board .track svg svg"
  expect [1, 2].map(n => tab.count(css("{marks}:nth-of-type({n}) .his-touch"))) == [0, 1]
  expect tab.is_visible("touched by the apprentice")
  expect tab.texts(css("#lane-hands button"))[0] == "1"
  expect text_of(tab, ".case-file h2") == "Where have those hands been?"
}
