import test_tabs { BrowserTab, css, wait }
import ./player {
  carry_on, finish_night, obey_chef, plate_scramble_on_toast, serve_eggy_guacamole, start_sunday,
  start_training, tap, text_of, wait_until,
}

with test_tabs

test "an idle night's report comes after a second and a half, with an F, a chart and Play again" {
  set_time_limit(480s)
  tab = start_training()
  wait(209900ms)
  expect tab.count(css(".ticket")) == 1
  wait(100ms)
  expect text_of(tab, "[role=timer]") == "3:30" and tab.count(css(".ticket")) == 0
  wait(1400ms)
  expect not tab.is_visible("Training: the report")
  wait(200ms)
  expect tab.is_visible("Training: the report")

  expect text_of(tab, "#grade") == "F" and tab.texts(css("#score dt"))[0] == "Fed 0 of 3 guests"
  expect text_of(tab, "blockquote") == "Step away from the spoon."
  expect text_of(tab, ".axis span") == "0:00 | 0:30 | 1:00 | 1:30 | 2:00 | 2:30 | 3:00 | 3:30"
  expect text_of(tab, ".legend > *")
    == "nuts | fish | raw egg | touched | washed | clean swab | guest fed | walked out | case"
  tab.click("Play again")
  expect text_of(tab, "h1, [role=timer], .ticket h2") == "Training | 0:00 | Scramble on toast"
  expect text_of(tab, "#tally dd") == "0 | 0 | 0 | 0"
}

test "a cook who does just what the chef says earns an A" {
  set_time_limit(480s)
  tab = start_training()
  served = obey_chef(tab)
  expect served > 4 and text_of(tab, "#grade") == "A"
  expect tab.texts(css("#score dt"))[0] == "Fed {served} of {served} guests"
  expect tab.is_visible("No plate came back, and no swab failed.")
  tab.click("On to Tuesday")
  expect text_of(tab, "h1") == "Tuesday" and text_of(tab, "#closing") == "Doors close at 2:30"
  tab.reload()
  expect text_of(tab, ".night-training .best") == "A Best: 100, with {served} fed"
  expect tab.count(css(".best")) == 1
}

test "one returned plate costs its guest and twelve points" {
  set_time_limit(480s)
  tab = start_training()
  serve_eggy_guacamole(tab)
  carry_on(tab)
  fed = 1 + obey_chef(tab)
  percent = 100 * fed / (fed + 1)
  expect text_of(tab, "#score dt")
    == "Fed {fed} of {fed + 1} guests | 1 returned plate | 0 failed swabs | Score, from 0 to 100"
  expect text_of(tab, "#score dd") == "{percent} | −12 | 0 | {percent - 12}"
}

test "the report keeps every case of a bad night, in order" {
  set_time_limit(480s)
  tab = start_training()
  serve_eggy_guacamole(tab)
  findings = finish_night(tab)

  // After the first two orders, three more come in and walk out. Five swabs fail, of which three
  // are repeats.
  expect text_of(tab, "#score dd") == "20 | −12 | −25 | 0"
  expect findings.size == 3 and tab.count(css(".lane button")) == 6
  expect tab.is_visible("A score can't fall below 0.")
  expect text_of(tab, "#grade") == "F" and tab.count(css("[role=tab]")) == findings.size
  expect text_of(tab, "#next-grade") == "D starts at 35"
  expect text_of(tab, ".chain figcaption") == "egg | spoon | avocado | plate"
  for i, label in tab.texts(css("[role=tab]")) {
    tab.click(label)
    expect text_of(tab, ".finding") == findings[i]
  }
}

test "the chart shows how long each tool carried egg, and leads to the cases" {
  set_time_limit(480s)
  tab = start_training()
  serve_eggy_guacamole(tab)
  carry_on(tab)
  tap(tab, "tool-iron_pan sink")
  _ = finish_night(tab)

  // The last order comes at 1:40, and its guest leaves at 3:40, which is 220 seconds in.
  board = css("#lane-oak_board .stain")
  expect tab.count(css(".stain")) == 3
  expect tab.count(css(".lane")) == 8 and tab.count(css(".his-touch")) == 0
  expect tab.name_of(css("#lane-iron_pan .stain")) == "raw egg from 0:00 to 0:14"
  expect tab.name_of(board) == "raw egg from 0:06 to 3:40"
  expect tab.attribute(board, "x") == "{600.0 / 220.0}%"
  expect tab.attribute(board, "width") == "{21400.0 / 220.0}%"

  // The pan's wash is marked after its two touches, by the egg and the spoon.
  wash = css("#lane-iron_pan .track svg svg:nth-of-type(3)")
  expect tab.attribute(wash, "x") == "{1400.0 / 220.0}%"
  expect text_of(tab, "#lane-plates button") == "1"
  tab.click(css("#lane-spoon button:first-of-type[aria-label='Show case 2']"))
  expect text_of(tab, ".finding") == "A swab at 1:03 found raw egg on the spoon."
}

type Evening = idle | one_fed | one_dirty_spoon | one_returned

test "the report explains its sum exactly when the figures don't add up" {
  set_time_limit(480s)
  tab = start_training()
  match Evening.all[each(0..Evening.all.size)] {
    :idle => {}
    :one_fed => {
      plate_scramble_on_toast(tab)
      tab.click("Serve order 1")
      tap(tab, "tool-spoon sink tool-iron_pan sink")
    }
    :one_dirty_spoon => tap(tab, "crate-egg tool-iron_pan tool-spoon tool-iron_pan")
    :one_returned => serve_eggy_guacamole(tab)
  }

  _ = finish_night(tab)
  figures = tab.texts(css("#score dd")).filter_map(text => text.replace("−", "-").to_int())
  [fed, returned, swabs, score] = figures else panic("the sum has four figures")
  expect tab.is_visible("A score can't fall below 0.") == (fed + returned + swabs != score)
}

fn stained_from(tab: BrowserTab, lane: Str, trace: Str, time: Str) -> Bool {
  tab.count(css("#lane-{lane} .stain[aria-label^='{trace} from {time}']")) > 0
}

test "Sunday's chart has a row for his hands, and tells his touches from the cook's" {
  set_time_limit(480s)
  tab = start_sunday()
  wait_until(tab, 1)
  tap(tab, "crate-fish tool-oak_board")
  _ = finish_night(tab)
  expect text_of(tab, "#lane-hands .name") == "Apprentice's hands"
  expect stained_from(tab, "spoon", "nuts", "0:24") and stained_from(tab, "spoon", "fish", "0:24")
  expect stained_from(tab, "oak_board", "nuts", "0:24")
  expect stained_from(tab, "oak_board", "fish", "0:01")
  expect stained_from(tab, "hands", "nuts", "0:08")
  for trace in ["fish", "raw egg"] {
    expect not ["0:0", "0:1", "0:2"].any(time => stained_from(tab, "hands", trace, time))
  }

  // The board's first touch was the cook's, and its second was his.
  marks = "#lane-oak_board .track svg svg"
  expect [1, 2].map(n => tab.count(css("{marks}:nth-of-type({n}) .his-touch"))) == [0, 1]
  expect tab.is_visible("touched by the apprentice")
  expect tab.texts(css("#lane-hands button"))[0] == "1"
  expect text_of(tab, ".case-file h2") == "Where have those hands been?"
}
