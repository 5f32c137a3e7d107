// That the kitchen fits small windows, even at its fullest on a Sunday.
import test_tabs { BrowserTab, css, wait }
import ./player { LoadedDice, carry_on, start_sunday, start_training, tap, text_of }
import ./screens { is_within, resize, tight_screens }
import ./state/dice { Dice }

with test_tabs

// At 1:31 there are four tickets, one with three allergies. Both warnings are up, and his line and
// the remark are the longest that there are.
fn fullest_kitchen() -> BrowserTab {
  tab = start_sunday()
  tap(tab, "crate-tomato tool-green_board tool-cleaver tool-green_board")
  wait(10s)
  tab.press("o")
  wait(81s)
  tap(tab, "tool-cleaver tool-green_board")
  expect tab.count(css(".ticket")) == 4 and tab.count(css(".forbids b:nth-child(3)")) == 1
  expect tab.count(css("#tool-green_board .reach, #hands .suspicion")) == 2
  expect text_of(tab, "#remark") == "That's been prepared already. Plate it, or bin it."
  tab
}

fn check_fit(tab: BrowserTab) {
  for screen in tight_screens {
    resize(tab, screen)
    parts = tab.bounding_boxes(css(".order, #remark, .news, #inspector, .counter, .pantry"))
    for part in parts {
      expect is_within(part, screen.box())
      expect parts.count(other => other.overlaps(part)) == 1
    }

    labels = tab.bounding_boxes(css(".counter :is(b, .state, .seconds)"))
    for label in labels { expect labels.count(other => other.overlaps(label)) == 1 }
    expect not tab.overflows_horizontally(css("html"))
  }
}

test "the whole kitchen fits the window, on a phone too" {
  set_time_limit(2m)  // It needs Chromium.
  tab = start_training()
  for screen in tight_screens {
    resize(tab, screen)
    expect is_within(tab.bounding_box(css("#bin")), screen.box())
    expect not tab.overflows_horizontally(css("html"))
  }
}

test "the fullest kitchen fits, and no words cover anything" with Dice = LoadedDice { always: 0 } {
  set_time_limit(2m)  // It needs Chromium.
  check_fit(fullest_kitchen())
}

// On this night, her second swab is of his hands too, and finds nothing new.
test "she refers to the case about his hands, and that fits" with Dice = LoadedDice { always: 10 } {
  set_time_limit(2m)  // It needs Chromium.
  tab = start_sunday()
  wait(93s)
  expect text_of(tab, ".finding").ends_with(" on the apprentice's hands.")
  carry_on(tab)
  wait(12s)
  expect text_of(tab, "[role=timer]") == "1:45" and tab.count(css("dialog")) == 0
  expect text_of(tab, "#inspector") == "The apprentice's hands again. See case 1."
  expect tab.count(css(".ticket")) == 4
  check_fit(tab)
}

test "with both marks up, his is known by its number, and hers by her face"
    with Dice = LoadedDice { always: 0 } {
  tab = fullest_kitchen()
  expect text_of(tab, ".reach") == "3" and tab.count(css(".reach .peering")) == 0
  expect text_of(tab, ".suspicion") == "" and tab.count(css(".suspicion .peering")) == 1
}
