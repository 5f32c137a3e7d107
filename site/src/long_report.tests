// A report with many cases: its chart's numbered marks, and its tabs.
import random
import test_tabs { BoundingBox, BrowserTab, css }
import ./player {
  LoadedDice, carry_on, cook_without_washing, finish_night, soil_spoon, start_night, start_training,
  tap, text_of, times_on_file, wait_until, wash_at,
}
import ./screens { Screen, is_within, resize }
import ./state/dice { Dice }

with test_tabs

const selected = "[role=tab][aria-selected=true]"

test "a plate that fails its swab and comes back in the same second has two marks" {
  set_time_limit(10m)  // It plays a whole night.
  tab = start_training()
  soil_spoon(tab)
  wait_until(tab, 46)
  tap(tab, "crate-avocado tool-oak_board tool-spoon tool-oak_board crate-bread tool-copper_pan")
  wait_until(tab, 50)
  tap(tab, "tool-oak_board plate-2 tool-copper_pan plate-2")
  wash_at(tab, 59, "oak_board green_board knife cleaver spoon iron_pan copper_pan")
  wait_until(tab, 63)
  carry_on(tab)
  tab.click("Serve order 2")
  _ = finish_night(tab)
  for screen in [Screen.desktop, Screen.phone] {
    resize(tab, screen)
    [first, second] = tab.bounding_boxes(css("#lane-plates button")) else panic("it has two marks")
    expect first.x == second.x and not first.overlaps(second)
    tab.click("Show case 2")
    expect text_of(tab, ".finding")
      == "Order 2 (Avocado toast) came back at 1:03 with raw egg on it."
    tab.click("Show case 1")
    expect text_of(tab, ".finding") == "A swab at 1:03 found raw egg on the plate for order 2."
  }
}

// Whether this is wholly inside the window and the box that holds the tabs.
fn is_in_view(tab: BrowserTab, window: BoundingBox, box: BoundingBox) -> Bool {
  is_within(box, window) and is_within(box, tab.bounding_box(css("[role=tablist]")))
}

// This case's tab is selected and wholly in view, and so is the top of its file.
fn expect_shown(tab: BrowserTab, window: BoundingBox, number: Int) {
  expect text_of(tab, selected).starts_with("Case {number},")
  expect is_in_view(tab, window, tab.bounding_box(css(selected)))
  expect is_within(tab.bounding_box(css(".case-file header")), window)
}

// Each mark is whole, in its row and at one of its case's times, and its middle shows that case.
fn check_marks(tab: BrowserTab, window: BoundingBox, length: Int) {
  expect not tab.overflows_horizontally(css("html"))
    and not tab.overflows_horizontally(css(".lane button"))
  boxes = tab.bounding_boxes(css(".lane button"))
  for box in boxes {
    expect boxes.count(other => other.overlaps(box)) == 1 and box.width >= 24.0
    expect is_within(box, tab.bounding_box(css("section:has(.lane)")))
  }

  for row in 1..=tab.count(css(".lane")) {
    track = ".lane:nth-of-type({row}) .track"
    for i, number in tab.texts(css("{track} button")) {
      mark = css("{track} button:nth-of-type({i + 1})")
      (box, lane) = (tab.bounding_box(mark), tab.bounding_box(css(track)))
      expect lane.y <= box.y and box.y + box.height <= lane.y + lane.height
      tab.click(mark)
      expect_shown(tab, window, number.to_int() else panic("a mark bears a number"))
      drawn_at = F64(length) * (box.x + box.width / 2.0 - lane.x) / lane.width
      expect times_on_file(tab).any(time => (F64(time) - drawn_at).abs() < 0.5)
    }
  }
}

// Starting from case 1, it keeps clicking the last tab that's wholly in view.
fn click_through_tabs(tab: BrowserTab, window: BoundingBox) {
  tab.click(css("#lane-plates button", text: "1"))
  boxes = tab.bounding_boxes(css("[role=tab]"))
  var reached = 0
  while reached < boxes.size - 1 {
    last =
      tab.bounding_boxes(css("[role=tab]")).find_last_where(box => is_in_view(tab, window, box))
    expect last is some(index) and index > reached
    reached = last else return
    tab.click(css("[role=tab]:nth-of-type({reached + 1})"))
    expect_shown(tab, window, reached + 1)
  }
}

// Scrolls the page until the selected tab is about this far from the top of the window.
fn scroll_tab_to(tab: BrowserTab, y: F64) {
  heading = css("#case-files > h2")
  tab.hover(heading)
  tab.scroll_by(heading, 0.0, tab.bounding_box(css(selected)).y - y)
}

// Chooses cases at random, by key or by a tab that's in view, wherever the page has been scrolled.
// The first choice is the case that's selected already, at the very bottom of the window.
fn choose_at_random(tab: BrowserTab, window: BoundingBox) {
  count = tab.count(css("[role=tab]"))
  var rng = random.new(1), index = count - 1
  scroll_tab_to(tab, window.height - 45.0)
  tab.click(css(selected))
  expect_shown(tab, window, count)
  for _ in 0..30 {
    scroll_tab_to(
      tab,
      [-300.0, 0.0, 300.0, window.height - 45.0, window.height + 50.0][rng.below(5)],
    )
    boxes = tab.bounding_boxes(css("[role=tab]"))
    in_view = List.filled_by(count, i => i).filter(i => is_in_view(tab, window, boxes[i]))
    if rng.below(2) == 0 and rng.choice(in_view) is some(clicked) {
      tab.click(css("[role=tab]:nth-of-type({clicked + 1})"))
      index = clicked
    } else {
      keys = [
        ("left", index - 1),
        ("right", index + 1),
        ("home", 0),
        ("end", count - 1),
        ("enter", index),
      ]
      (key, next) = keys[rng.below(keys.size)]
      tab.press(key)
      index = next.floor_mod(count)
    }

    expect_shown(tab, window, index + 1)
  }
}

test "every mark and tab of a careless Saturday can be read and pressed, at any width"
    with Dice = LoadedDice { always: 1 } {
  set_time_limit(25m)  // It presses every mark of a long report.
  tab = start_night("Saturday")
  cook_without_washing(tab, () => carry_on(tab))
  expect tab.count(css("[role=tab]")) >= 30

  for screen in [Screen.desktop, Screen.phone, Screen.just_wide] {
    resize(tab, screen)
    window = screen.box()
    check_marks(tab, window, 180)
    click_through_tabs(tab, window)
    choose_at_random(tab, window)
  }
}
