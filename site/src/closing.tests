// Which presses close a case.
import random { Rng }
import test_tabs { BrowserTab, css, wait }
import ./player {
  LoadedDice, cook_without_washing, is_holding, serve_eggy_guacamole, soil_spoon, start_night,
  start_training, tap, text_of, wait_until,
}
import ./pointers { Pointer }
import ./screens { resize }
import ./state/dice { Dice }

with test_tabs

// Returns half a second before the spoon's case opens, at 1:03.
fn await_case() -> BrowserTab {
  tab = start_training()
  tap(tab, "crate-egg tool-iron_pan tool-spoon tool-iron_pan")
  wait(62500ms)
  tab
}

fn is_open(tab: BrowserTab) -> Bool { tab.is_visible("Who touched the spoon?") }

test "a case outlasts the presses of its first second, and a new Escape closes it" {
  tab = await_case()
  wait(1s)
  for key in ["escape", "enter"] {
    tab.press(key)
    expect is_open(tab)
  }

  tab.click("Carry on")
  tab.key_down("enter")
  for _ in 0..4 {
    wait(500ms)
    tab.key_repeat("enter")
  }

  tab.key_up("enter")
  expect is_open(tab) and text_of(tab, "[role=timer]") == "1:03"
  tab.press("escape")
  expect not is_open(tab) and not is_holding(tab)
}

type Press = key(name: Text) | pointer(Pointer)

const escape = Press.key("escape")

// These press whichever button they find, in the case or in the kitchen.
const button_presses: List<Press> = [
  :key("enter"), :key("space"), :pointer(:mouse), :pointer(:finger),
]

fn Press.begin(self, tab: BrowserTab) {
  match self {
    :key(name) => tab.key_down(name)
    :pointer(pointer) =>
      pointer.press(tab, if is_open(tab) { "dialog footer button" } else { "#bin" })
  }
}

fn Press.end(self, tab: BrowserTab) {
  match self {
    :key(name) => {
      for _ in 0..3 { tab.key_repeat(name) }
      tab.key_up(name)
    }
    :pointer(pointer) => pointer.release(tab)
  }
}

// On a phone, Carry on appears over the bin. Each time is counted from when the case opens.
test "a press of any kind closes a case exactly when it began after the first second" {
  set_time_limit(10m)  // It has many runs in Chromium.
  presses = [escape] + button_presses
  press = presses[each(0..presses.size)]
  (began, ended) = each((-100, 1500), (500, 600), (950, 3000), (1050, 1100))
  tab = await_case()
  resize(tab, :phone)
  wait(Duration.from_ms(500 + began))
  press.begin(tab)
  wait(Duration.from_ms(ended - began))
  press.end(tab)
  expect is_open(tab) == (began < 1000) and text_of(tab, "[role=timer]") == "1:03"
  if began < 1000 {
    wait(500ms)
    press.begin(tab)
    press.end(tab)
  }

  expect not is_open(tab) and not is_holding(tab)
}

test "an ignored press does nothing in the kitchen, even if it outlasts the case" {
  set_time_limit(10m)  // It has many runs in Chromium.
  press = button_presses[each(0..button_presses.size)]
  tab = await_case()
  resize(tab, :phone)
  wait(1s)
  press.begin(tab)
  wait(1s)
  tab.press("escape")
  press.end(tab)
  expect not is_open(tab) and not is_holding(tab)
}

// A browser closes a dialog by itself if Escape is refused twice running.
test "hammering on Escape doesn't close a new case, even after a click outside it" {
  set_time_limit(2m)  // It needs Chromium.
  tab = await_case()
  tab.point_at(css("h1"), 2.0, 2.0)
  wait(1s)
  tab.pointer_down()
  tab.pointer_up()
  for _ in 0..3 { tab.press("escape") }
  escape.begin(tab)
  wait(1s)
  escape.end(tab)
  expect is_open(tab)
  tab.press("escape")
  expect not is_open(tab)
}

test "each case has a first second of its own, and the pause dialog has none" {
  tab = start_training()
  serve_eggy_guacamole(tab)
  for time_until_case in [0s, 54s] {
    wait(time_until_case + 500ms)
    tab.press("enter")
    expect is_open(tab)
    wait(500ms)
    tab.press("enter")
    expect not is_open(tab)
  }

  tab.press("p")
  expect tab.is_visible("Back to work")
  tab.press("escape")
  expect not tab.is_visible("Back to work")
}

test "Enter and Space close a case after a click on the bread or its text, but not at once" {
  set_time_limit(10m)  // It has many runs in Chromium.
  key = each("enter", "space")
  is_on_text = each(false, true)
  tab = start_training()
  resize(tab, :desktop)
  soil_spoon(tab)
  wait_until(tab, 62)
  tab.hover(css("#crate-bread"))
  wait_until(tab, 63)
  if is_on_text { tab.hover(css(".finding")) }
  tab.pointer_down()
  tab.pointer_up()
  tab.press(key)
  wait(2s)
  expect is_open(tab)
  tab.press(key)
  expect not is_open(tab) and not is_holding(tab)
}

fn press_outside(tab: BrowserTab, pointer: Pointer) {
  pointer.press(tab, "dialog", x: -5.0, y: 40.0)
  pointer.release(tab)
}

// Presses something other than Carry on, with either button of the mouse or with a finger.
fn click_astray(tab: BrowserTab, edit rng: Rng) {
  inside = ["h2", ".finding", "footer span", "nav button:last-child"].map(part => "dialog {part}")
  target =
    css(rng.choice(inside.filter(part => tab.count(css(part)) > 0)) else panic("it has text"))
  match rng.below(5) {
    0 => tab.click(target)
    1 => tab.right_click(target)
    2 => tab.tap(target)
    3 => press_outside(tab, :mouse)
    else => press_outside(tab, :finger)
  }
}

test "wherever I've clicked, Enter and Space close a case after its first second, and only then"
    with Dice = LoadedDice { always: 1 } {
  set_time_limit(10m)  // It plays a whole night.
  tab = start_night("Saturday")
  var rng = random.new(1), tabbed = 0
  cook_without_washing(tab, () => {
    key = ["enter", "space"][rng.below(2)]
    for _ in 0..rng.below(2) { click_astray(tab, edit rng) }
    tab.press(key)
    wait(1s)
    expect tab.count(css("dialog")) == 1

    // They press a trace's button instead if the keyboard went to it, but not after another click.
    if tab.count(css("dialog nav")) > 0 and rng.below(2) == 0 {
      tab.press("shift+tab")
      expect tab.count(css("dialog nav button:focus")) == 1
      tab.press(key)
      expect tab.count(css("dialog")) == 1
      tabbed += 1
    }

    for _ in 0..=rng.below(2) { click_astray(tab, edit rng) }
    tab.press(key)
    expect tab.count(css("dialog")) == 0 and not is_holding(tab)
  })

  expect tabbed >= 3 and tab.count(css("[role=tab]")) >= 20
}
