// The report's grade, its sum and its cases. chart.tests has the chart.
import test_tabs { css, wait }
import ./player {
  carry_on, finish_night, obey_chef, plate_scramble_on_toast, serve_eggy_guacamole, start_training,
  tap, text_of,
}

with test_tabs

test "an idle night's report comes after a second and a half, with an F, a chart and Play again" {
  set_time_limit(10m)  // It plays a whole night.
  tab = start_training()
  wait(209900ms)
  expect tab.count(css(".ticket")) == 1
  wait(100ms)
  expect text_of(tab, "[role=timer]") == "3:30" and tab.count(css(".ticket")) == 0
  wait(1400ms)
  expect not tab.is_visible("Training: the report")
  wait(200ms)
  expect tab.is_visible("Training: the report")

  expect text_of(tab, "#grade") == "F" and tab.texts(css("#score dt"))[0] == "Fed 0 of 3 guests"
  expect text_of(tab, "blockquote") == "Step away from the spoon."
  expect text_of(tab, ".axis span") == "0:00 | 0:30 | 1:00 | 1:30 | 2:00 | 2:30 | 3:00 | 3:30"
  expect text_of(tab, ".legend > *")
    == "nuts | fish | raw egg | touched | washed | clean swab | guest fed | walked out | case"
  tab.click("Play again")
  expect text_of(tab, "h1, [role=timer], .ticket h2") == "Training | 0:00 | Scramble on toast"
  expect text_of(tab, "#tally dd") == "0 | 0 | 0 | 0"
}

test "a cook who does just what the chef says earns an A" {
  set_time_limit(10m)  // It plays a whole night.
  tab = start_training()
  served = obey_chef(tab)
  expect served > 4 and text_of(tab, "#grade") == "A"
  expect tab.texts(css("#score dt"))[0] == "Fed {served} of {served} guests"
  expect tab.is_visible("No plate came back, and no swab failed.")
  tab.click("On to Tuesday")
  expect text_of(tab, "h1") == "Tuesday" and text_of(tab, "#closing") == "Doors close at 2:30"
  tab.reload()
  expect text_of(tab, ".night-training .best") == "A Best: 100, with {served} fed"
  expect tab.count(css(".best")) == 1
}

test "one returned plate costs its guest and twelve points" {
  set_time_limit(10m)  // It plays a whole night.
  tab = start_training()
  serve_eggy_guacamole(tab)
  carry_on(tab)
  fed = 1 + obey_chef(tab)
  percent = 100 * fed / (fed + 1)
  expect text_of(tab, "#score dt")
    == "Fed {fed} of {fed + 1} guests | 1 returned plate | 0 failed swabs | Score, from 0 to 100"
  expect text_of(tab, "#score dd") == "{percent} | −12 | 0 | {percent - 12}"
}

test "the report keeps every case of a bad night, in order" {
  set_time_limit(10m)  // It plays a whole night.
  tab = start_training()
  serve_eggy_guacamole(tab)
  findings = finish_night(tab)

  // After the first two orders, three more come in and walk out. Five swabs fail, of which three
  // are repeats.
  expect text_of(tab, "#score dd") == "20 | −12 | −25 | 0"
  expect findings.size == 3 and tab.count(css(".lane button")) == 6
  expect tab.is_visible("A score can't fall below 0.")
  expect text_of(tab, "#grade") == "F" and tab.count(css("[role=tab]")) == findings.size
  expect text_of(tab, "#next-grade") == "D starts at 35"
  expect text_of(tab, ".chain figcaption") == "egg | spoon | avocado | plate"
  for i, label in tab.texts(css("[role=tab]")) {
    tab.click(label)
    expect text_of(tab, ".finding") == findings[i]
  }
}

type Evening = idle | one_fed | one_dirty_spoon | one_returned

test "the report explains its sum exactly when the figures don't add up" {
  set_time_limit(10m)  // It plays a whole night.
  tab = start_training()
  match Evening.all[each(0..Evening.all.size)] {
    :idle => {}
    :one_fed => {
      plate_scramble_on_toast(tab)
      tab.click("Serve order 1")
      tap(tab, "tool-spoon sink tool-iron_pan sink")
    }
    :one_dirty_spoon => tap(tab, "crate-egg tool-iron_pan tool-spoon tool-iron_pan")
    :one_returned => serve_eggy_guacamole(tab)
  }

  _ = finish_night(tab)
  figures = tab.texts(css("#score dd")).filter_map(text => text.replace("−", "-").to_int())
  [fed, returned, swabs, score] = figures else panic("the sum has four figures")
  expect tab.is_visible("A score can't fall below 0.") == (fed + returned + swabs != score)
}
