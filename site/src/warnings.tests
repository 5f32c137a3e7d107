// The apprentice's warnings, and what comes of them.
import test_tabs { BrowserTab, css, wait }
import ./player {
  hands_of, is_holding, make_bruschetta, start_sunday, state_of, tap, text_of, wait_until,
}

with test_tabs

fn news(tab: BrowserTab) -> Text { text_of(tab, "#apprentice[role=status]") }
fn clean_tools(tab: BrowserTab) -> Int { tab.count(css("[id^=tool-] .state", text: "clean")) }

fn expect_warning(tab: BrowserTab, station: Str, seconds: Int, deed: Str) {
  expect news(tab) == "The apprentice is about to {deed}."
  expect tab.count(css(".reach")) == 1 and text_of(tab, "#{station} .reach") == "{seconds}"
}

fn expect_no_warning(tab: BrowserTab, line: Str) {
  expect news(tab) == line and tab.count(css(".reach")) == 0
}

test "he counts down to the nuts and then the knife, and skips what's impossible" {
  tab = start_sunday()
  for left in [3, 2, 1] {
    wait_until(tab, 8 - left)
    expect_warning(tab, "crate-nuts", left, "raid the nuts crate")
  }

  wait_until(tab, 8)
  expect_no_warning(tab, "The apprentice raided the nuts crate.")
  wait_until(tab, 13)
  expect_warning(tab, "tool-knife", 3, "borrow the knife")
  wait_until(tab, 16)
  expect_no_warning(tab, "The apprentice borrowed the knife.")
  expect state_of(tab, "knife") == "used"
  for seconds in [21, 29, 36] {
    wait_until(tab, seconds)
    expect_no_warning(tab, "Keep an eye on the apprentice.")
  }

  expect clean_tools(tab) == 6
}

test "washing him before he borrows the knife saves the Bruschetta" {
  tab = start_sunday()
  wait_until(tab, 10)
  tab.press("o")
  wait_until(tab, 15)
  expect hands_of(tab) == "clean"
  wait(2900ms)
  expect_no_warning(tab, "The apprentice raided the nuts crate.")
  wait(100ms)
  expect_warning(tab, "tool-knife", 3, "borrow the knife")
  wait_until(tab, 21)
  expect state_of(tab, "knife") == "used"
  wait_until(tab, 22)
  make_bruschetta(tab, "knife")
  expect text_of(tab, "#tally dd") == "1 | 0 | 0 | 0"
}

test "washing him afterward doesn't" {
  tab = start_sunday()
  wait_until(tab, 17)
  tab.press("o")
  wait_until(tab, 23)
  make_bruschetta(tab, "knife")
  expect text_of(tab, "#tally dd") == "0 | 1 | 0 | 0"
}

test "he touches nothing if the knife has gone to the sink" {
  tab = start_sunday()
  wait_until(tab, 14)
  tap(tab, "tool-knife sink")
  wait_until(tab, 16)
  expect_no_warning(tab, "The apprentice was foiled, and touched nothing.")
  wait_until(tab, 20)
  expect clean_tools(tab) == 7
}

test "his warning stands still while he washes, and holding the knife doesn't protect it" {
  tab = start_sunday()
  wait_until(tab, 14)
  tap(tab, "hands sink tool-knife")
  for seconds in [16, 19] {
    wait_until(tab, seconds)
    expect_warning(tab, "tool-knife", 2, "borrow the knife")
  }

  expect hands_of(tab) == "clean"
  wait(1900ms)
  expect state_of(tab, "knife") == "clean"
  wait(100ms)
  expect state_of(tab, "knife") == "used" and is_holding(tab)
}

test "he warns of a taste and of a plate, and the fish stays whole" {
  tab = start_sunday()
  tap(tab, "crate-fish tool-oak_board crate-bread tool-iron_pan")
  wait_until(tab, 21)
  expect_warning(tab, "tool-oak_board", 3, "taste from the oak board with the spoon")
  wait_until(tab, 24)
  expect_no_warning(tab, "The apprentice tasted from the oak board with the spoon.")
  expect state_of(tab, "oak_board") == "fish" and state_of(tab, "spoon") == "used"
  tap(tab, "tool-iron_pan plate-1")
  wait_until(tab, 29)
  expect_warning(tab, "plate-1", 3, "straighten the plate for order 1")
  wait_until(tab, 32)
  expect_no_warning(tab, "The apprentice straightened the plate for order 1.")
}
