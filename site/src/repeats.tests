// A failed swab that would only tell an earlier case again.
import test_tabs { BrowserTab, css, wait }
import ./player {
  LoadedDice, carry_on, failed_swabs, finish_night, soil_spoon, start_sunday, start_training, tap,
  text_of, wait_until, wash_at,
}
import ./state/dice { Dice }

with test_tabs

// Returns at 1:03, with the case for raw egg on the spoon closed.
fn close_first_case(tab: BrowserTab) {
  soil_spoon(tab)
  wait_until(tab, 63)
  expect text_of(tab, "dialog .finding") == "A swab at 1:03 found raw egg on the spoon."
  carry_on(tab)
}

fn after_first_case() -> BrowserTab {
  tab = start_training()
  close_first_case(tab)
  tab
}

fn leave_her_only_the_spoon(tab: BrowserTab) {
  wash_at(tab, 71, "oak_board copper_pan green_board knife cleaver iron_pan")
}

fn do_so_again(tab: BrowserTab) { wash_at(tab, 83, "oak_board copper_pan") }

// Returns at 1:16.
fn hold_bread_through_a_repeat(tab: BrowserTab) {
  leave_her_only_the_spoon(tab)
  wait_until(tab, 74)
  tap(tab, "crate-bread")
  wait_until(tab, 75)
  expect tab.count(css("dialog")) == 0 and failed_swabs(tab) == "2"
  expect text_of(tab, "#inspector") == "The spoon again. See case 1."
  wait(1s)
  expect text_of(tab, "[role=timer]") == "1:16"
  expect tab.attribute(css("#crate-bread"), "aria-pressed") == "true"
}

test "a repeat is counted at once, but opens nothing and leaves the bread in hand" {
  set_time_limit(2m)  // It plays for long.
  hold_bread_through_a_repeat(after_first_case())
}

test "each repeat costs five points, and has a mark that shows the earlier case" {
  set_time_limit(10m)  // It plays a whole night.
  tab = after_first_case()
  leave_her_only_the_spoon(tab)
  do_so_again(tab)
  wash_at(tab, 87, "spoon")
  expect finish_night(tab) == []
  expect tab.texts(css("#score dt"))[2] == "3 failed swabs"
  expect tab.texts(css("#score dd"))[2] == "−15"
  expect text_of(tab, "[role=tab]") == "Case 1, 1:03"
  expect text_of(tab, "#lane-spoon button") == "1 | 1 | 1" and tab.count(css(".lane button")) == 3

  // They're 63, 75 and 87 seconds into a night of 210, to the six figures that a browser keeps.
  for i, percent in ["30", "35.7143", "41.4286"] {
    mark = css("#lane-spoon button:nth-of-type({i + 1})")
    expect tab.attribute(mark, "style") == "left: {percent}%; --tier: 0;"
    tab.click(mark)
    expect text_of(tab, ".finding, .again")
      == "A swab at 1:03 found raw egg on the spoon. | Found again at 1:15 and 1:27."
  }
}

test "one more trace makes a new case, which is the one that's repeated" {
  set_time_limit(10m)  // It plays a whole night.
  tab = after_first_case()
  wait_until(tab, 64)
  tap(tab, "crate-nuts tool-oak_board tool-spoon tool-oak_board tool-oak_board bin")
  leave_her_only_the_spoon(tab)
  wait_until(tab, 75)
  expect text_of(tab, "dialog .finding") == "A swab at 1:15 found nuts and raw egg on the spoon."
  carry_on(tab)
  do_so_again(tab)
  wash_at(tab, 87, "spoon")
  expect text_of(tab, "#inspector") == "The spoon again. See case 2."
  expect finish_night(tab) == []
  expect text_of(tab, "[role=tab]") == "Case 1, 1:03 | Case 2, 1:15"
  expect text_of(tab, "#lane-spoon button") == "1 | 2 | 2"
  expect text_of(tab, ".finding, .again") == "A swab at 1:03 found raw egg on the spoon."
  tab.click(css("#lane-spoon button:nth-of-type(3)"))
  expect text_of(tab, ".finding, .again")
    == "A swab at 1:15 found nuts and raw egg on the spoon. | Found again at 1:27."
}

test "the same trace on another tool is a new case" {
  set_time_limit(2m)  // It plays for long.
  tab = after_first_case()
  wash_at(tab, 71, "oak_board green_board knife cleaver spoon copper_pan")
  wait_until(tab, 75)
  expect text_of(tab, "dialog .finding") == "A swab at 1:15 found raw egg on the iron pan."
}

test "the case after a repeat takes the next number" {
  set_time_limit(10m)  // It plays a whole night.
  tab = after_first_case()
  leave_her_only_the_spoon(tab)
  wait_until(tab, 82)
  tap(tab, "crate-avocado tool-oak_board tool-spoon tool-oak_board crate-bread tool-copper_pan")
  wait_until(tab, 85)
  tap(tab, "tool-oak_board plate-2 tool-copper_pan plate-2")
  tab.click("Serve order 2")
  expect text_of(tab, "dialog .finding")
    == "Order 2 (Avocado toast) came back at 1:25 with raw egg on it."
  _ = finish_night(tab)
  expect tab.texts(css("[role=tab]"))[..2] == ["Case 1, 1:03", "Case 2, 1:25"]
}

test "a new night doesn't remember the last one's cases" {
  set_time_limit(2m)  // It plays for long.
  tab = after_first_case()
  hold_bread_through_a_repeat(tab)
  tab.press("p")
  tab.click("Give up the night")
  tab.click("Play Training")
  close_first_case(tab)
  expect failed_swabs(tab) == "1" and text_of(tab, "#inspector") == "The spoon goes in my report."
}

test "she names the earlier case only for the swab that repeated it" {
  set_time_limit(2m)  // It plays for long.
  tab = after_first_case()
  leave_her_only_the_spoon(tab)
  wait_until(tab, 82)
  tap(tab, "crate-nuts tool-oak_board tool-spoon tool-oak_board tool-oak_board bin")
  do_so_again(tab)
  expect text_of(tab, "#inspector") == "The spoon again. See case 1."
  wait_until(tab, 87)
  carry_on(tab)
  expect text_of(tab, "#inspector") == "The spoon goes in my report."
}

test "a wash ends a case, so a spoon that's soiled again opens its own" {
  set_time_limit(10m)  // It plays a whole night.
  tab = after_first_case()
  wash_at(tab, 63, "spoon")
  wait_until(tab, 69)
  tap(tab, "crate-tomato tool-iron_pan tool-spoon tool-iron_pan tool-iron_pan bin")
  leave_her_only_the_spoon(tab)
  wait_until(tab, 75)
  expect text_of(tab, "dialog .finding") == "A swab at 1:15 found raw egg on the spoon."
  expect text_of(tab, ".chain :is(figcaption, time)")
    == "egg | iron pan | 0:01 | tomato | 1:09 | spoon | 1:09"
  carry_on(tab)
  do_so_again(tab)
  wash_at(tab, 87, "spoon")
  expect text_of(tab, "#inspector") == "The spoon again. See case 2."
  expect finish_night(tab) == []
  expect tab.texts(css("#score dt"))[2] == "3 failed swabs"
  expect tab.texts(css("#score dd"))[2] == "−15"
  expect text_of(tab, "#lane-spoon button") == "1 | 2 | 2"
  expect text_of(tab, ".finding, .again") == "A swab at 1:03 found raw egg on the spoon."
  tab.click("Case 2, 1:15")
  expect text_of(tab, ".again") == "Found again at 1:27."
}

// On this night she swabs his hands at 1:33, 2:09 and 3:21, and opens other cases in between.
test "a wash ends the case about his hands too" with Dice = LoadedDice { always: 19 } {
  set_time_limit(2m)  // It plays for long.
  found = "found nuts, fish and raw egg on the apprentice's hands."
  tab = start_sunday()
  wait_until(tab, 93)
  expect text_of(tab, "dialog .finding") == "A swab at 1:33 {found}"
  carry_on(tab)
  tab.press("o")
  wait_until(tab, 117)
  carry_on(tab)
  wait_until(tab, 129)
  expect text_of(tab, "dialog .finding") == "A swab at 2:09 {found}"

  // His wash ended at 1:38.
  last_links = tab.texts(css(".chain li:last-child time"))
  expect last_links.size == 3 and last_links.all(time => time > "1:38")
  for seconds in [141, 165, 201] {
    carry_on(tab)
    wait_until(tab, seconds)
  }

  expect tab.count(css("dialog")) == 0
  expect text_of(tab, "#inspector") == "The apprentice's hands again. See case 3."
}
