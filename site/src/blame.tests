// How Sunday's cases read.
import test_tabs { BrowserTab, css }
import ./player {
  LoadedDice, make_bruschetta, serve_eggy_guacamole, start_sunday, start_training, tap, text_of,
  wait_until,
}
import ./state/dice { Dice }

with test_tabs

fn heading(tab: BrowserTab) -> Text { text_of(tab, "dialog :is(h2, .answer)") }

test "the apprentice is blamed for the knife that he borrowed" {
  tab = start_sunday()
  wait_until(tab, 17)
  make_bruschetta(tab, "knife")
  expect heading(tab) == "Who touched the knife? | The apprentice did."
  expect text_of(tab, ".chain figcaption") == "nuts | apprentice's hands | knife | tomato | plate"
  expect tab.texts(css(".chain p")) == [
    "nuts It began here.",
    "0:08 The apprentice took the nuts from the crate.",
    "0:16 The apprentice borrowed the knife.",
    "0:17 The knife cut the tomato.",
    "0:20 The tomato went onto the plate.",
  ]
}

test "the cleaver is safe, and the cook is blamed for a nutty board" {
  is_nutty = each(false, true)
  tab = start_sunday()
  wait_until(tab, 17)
  if is_nutty { tap(tab, "crate-nuts tool-green_board tool-green_board bin") }
  make_bruschetta(tab, "cleaver")
  expect text_of(tab, "#tally dd") == if is_nutty { "0 | 1 | 0 | 0" } else { "1 | 0 | 0 | 0" }
  expect heading(tab) == if is_nutty { "Who touched the green board? | You did." } else { "" }
}

test "the cook is blamed for passing his trace on to the tool that's named" {
  tab = start_sunday()
  wait_until(tab, 17)
  tap(tab, "crate-bread tool-green_board tool-knife tool-green_board tool-green_board bin")
  make_bruschetta(tab, "cleaver")
  expect heading(tab) == "Who touched the green board? | You did."
  expect text_of(tab, ".chain figcaption")
    == "nuts | apprentice's hands | knife | green board | tomato | plate"
}

test "he's blamed for a board that he tasted from, although his hands never met it" {
  tab = start_sunday()
  tap(tab, "crate-potato tool-oak_board crate-bread tool-iron_pan")
  wait_until(tab, 25)
  tap(tab, "tool-oak_board bin crate-tomato tool-oak_board tool-cleaver tool-oak_board")
  tap(tab, "tool-oak_board plate-1 tool-iron_pan plate-1")
  tab.click("Serve order 1")
  expect heading(tab) == "Who touched the oak board? | The apprentice did."
  expect text_of(tab, ".chain figcaption")
    == "nuts | apprentice's hands | spoon | oak board | tomato | plate"
}

// Returns at 0:32, when he has just straightened the plate for order 1.
fn straighten_eggy_toast() -> BrowserTab {
  tab = start_sunday()
  tap(tab, "crate-egg tool-iron_pan tool-iron_pan bin crate-bread tool-iron_pan")
  wait_until(tab, 3)
  tap(tab, "tool-iron_pan plate-1")
  wait_until(tab, 32)
  tab
}

test "he's blamed for the plate that he straightened" {
  tab = straighten_eggy_toast()
  wait_until(tab, 33)
  tap(tab, "crate-tomato tool-green_board tool-cleaver tool-green_board tool-green_board plate-1")
  tab.click("Serve order 1")
  expect heading(tab) == "Who touched the plate? | The apprentice did."
  expect text_of(tab, ".chain :is(figcaption, time)")
    == "nuts | apprentice's hands | 0:08 | plate | 0:32"
}

// On the nights that use this, the second guest wants Bruschetta with no raw egg, and he
// straightens that plate at 0:40.
fn serve_second_plate(tab: BrowserTab) {
  tap(tab, "crate-tomato tool-green_board tool-cleaver tool-green_board tool-green_board plate-2")
  tap(tab, "crate-bread tool-copper_pan")
  wait_until(tab, 35)
  tap(tab, "tool-copper_pan plate-2")
  wait_until(tab, 40)
  tab.click("Serve order 2")
}

test "a chain through two plates numbers them" with Dice = LoadedDice { always: 543 } {
  tab = straighten_eggy_toast()
  serve_second_plate(tab)
  expect heading(tab) == "Who touched the iron pan? | You did."
  expect text_of(tab, ".chain figcaption")
    == "egg | iron pan | bread | first plate | apprentice's hands | second plate"
  expect tab.texts(css(".chain p"))[3..] == [
    "0:03 The bread went onto the first plate.",
    "0:32 The apprentice straightened the first plate.",
    "0:40 The apprentice straightened the second plate.",
  ]
}

test "a plate keeps its number in every chain" with Dice = LoadedDice { always: 417 } {
  tab = straighten_eggy_toast()
  serve_second_plate(tab)
  expect heading(tab) == "Who touched the plate? | The apprentice did."
  expect text_of(tab, ".chain.trace-nuts figcaption") == "nuts | apprentice's hands | second plate"
}

test "a swab of his hands has a heading of its own, and no answer" {
  tab = start_sunday()
  wait_until(tab, 93)
  expect heading(tab) == "Where have those hands been?"
  expect text_of(tab, ".finding").ends_with(" on the apprentice's hands.")
}

test "another night's cases have no answer" {
  tab = start_training()
  serve_eggy_guacamole(tab)
  expect heading(tab) == "Who touched the spoon?"
}
