// Steps and questions that the page's tests share.
//
// A quick test sets no time limit, and a slow one sets the limit for its kind. Stet takes only a
// literal there, so each says in a comment which kind it is:
// - 2m if it needs Chromium, as a test does that measures, drags, touches or makes a sound.
// - 2m if it plays for long without Chromium, as it must to reach the inspector's later rounds.
// - 10m if it has many runs in Chromium, from `each`.
// - 10m if it plays a whole night, to the report. The chart measures itself, which needs Chromium.
// - 25m if it then presses every mark of a long report, at several sizes.
import test_tabs { BrowserTab, css, open_blank_tab, wait }
import ./rules/clock { clock_text, second }
import ./rules/cook { recipe_for }
import ./rules/menu { Dish }
import ./state/dice { Dice }
import ./words

pub data LoadedDice { always: Int }

pub LoadedDice is Dice {
  fn seed(self) -> Int { @always }
}

pub fn start_training() -> BrowserTab { start_night("Training") }
pub fn start_sunday() -> BrowserTab { start_night("Sunday") }

// It's muted, since sound would move the test to Chromium, which is several times slower.
pub fn start_night(label: Str) -> BrowserTab {
  tab = open_blank_tab()
  tab.store(:local, "muted", "true")
  tab.visit("/")
  tab.click("Play {label}")
  tab
}

// Taps each of these stations in turn, by its id.
pub fn tap(tab: BrowserTab, ids: Str) {
  for id in ids.split(' ') { tab.click(css("#{id}")) }
}

pub fn text_of(tab: BrowserTab, selector: Str) -> Text { tab.texts(css(selector)).join(" | ") }
pub fn state_of(tab: BrowserTab, tool: Str) -> Text { text_of(tab, "#tool-{tool} .state") }
pub fn hands_of(tab: BrowserTab) -> Text { text_of(tab, "#hands .state") }
pub fn failed_swabs(tab: BrowserTab) -> Text { tab.texts(css("#tally dd"))[3] }
pub fn is_holding(tab: BrowserTab) -> Bool { tab.count(css(".station[aria-pressed=true]")) > 0 }

// The times that the case file on show gives for its finding and any repeats, in seconds.
pub fn times_on_file(tab: BrowserTab) -> List<Int> {
  text_of(tab, ".finding, .again").words().list().filter_map(word => {
    (minutes, some(seconds)) = word.cut(':') else return none
    60 * try minutes.to_int() + try seconds[..2].to_int()
  })
}

// Serves training's first two orders without washing up, so the second comes back at 0:09.
pub fn serve_eggy_guacamole(tab: BrowserTab) {
  plate_scramble_on_toast(tab)
  tab.click("Serve order 1")
  wait(3s)
  tap(tab, "crate-avocado tool-oak_board tool-spoon tool-oak_board crate-bread tool-copper_pan")
  wait(3s)
  tap(tab, "tool-oak_board plate-2 tool-copper_pan plate-2")
  tab.click("Serve order 2")
}

// Training's first order. It takes three seconds, and leaves egg on the iron pan and the spoon.
pub fn plate_scramble_on_toast(tab: BrowserTab) {
  tap(tab, "crate-egg tool-iron_pan tool-spoon tool-iron_pan crate-bread tool-copper_pan")
  wait(3s)
  tap(tab, "tool-iron_pan plate-1 tool-copper_pan plate-1")
}

// Two tomatoes bring all three traces to the iron pan and the spoon. The second is left as sauce.
pub fn spread_three_traces(tab: BrowserTab) {
  tap(tab, "crate-fish tool-oak_board tool-oak_board bin")
  tap(tab, "crate-tomato tool-oak_board tool-oak_board tool-green_board tool-green_board bin")
  tap(tab, "crate-nuts tool-green_board tool-green_board bin")
  tap(tab, "crate-egg tool-iron_pan tool-iron_pan bin")
  tap(tab, "crate-tomato tool-green_board tool-green_board tool-iron_pan tool-spoon tool-iron_pan")
}

// Waits until the night's clock has reached this many seconds.
pub fn wait_until(tab: BrowserTab, seconds: Int) {
  while text_of(tab, "[role=timer]") != clock_text(seconds * second) {
    expect tab.count(css("dialog")) == 0
    wait(1s)
  }
}

pub fn wash_at(tab: BrowserTab, seconds: Int, tools: Str) {
  wait_until(tab, seconds)
  for tool in tools.split(' ') { tap(tab, "tool-{tool} sink") }
}

// Leaves raw egg on the spoon and the empty iron pan, at 0:01.
pub fn soil_spoon(tab: BrowserTab) {
  wait_until(tab, 1)
  tap(tab, "crate-egg tool-iron_pan tool-spoon tool-iron_pan tool-iron_pan bin")
}

// Makes and serves Sunday's first order, which takes three seconds.
pub fn make_bruschetta(tab: BrowserTab, blade: Str) {
  tap(tab, "crate-tomato tool-green_board tool-{blade} tool-green_board crate-bread tool-iron_pan")
  wait(3s)
  tap(tab, "tool-green_board plate-1 tool-iron_pan plate-1")
  tab.click("Serve order 1")
}

// Closes the open case, once it can be closed. The night's clock is stopped meanwhile.
pub fn carry_on(tab: BrowserTab) {
  wait(1s)
  tab.click("Carry on")
}

// Stands idle until the report appears, and returns the findings that were shown on the way.
pub fn finish_night(tab: BrowserTab) -> List<Text> {
  var findings = List<Text>()
  while tab.count(css("#grade")) == 0 {
    if tab.count(css("dialog")) > 0 {
      findings.push(text_of(tab, ".finding"))
      carry_on(tab)
    }

    wait(10s)
  }

  findings
}

// Does what the chef's words say until the report appears, and returns how many plates it served.
pub fn obey_chef(tab: BrowserTab) -> Int {
  var served = 0
  while tab.count(css("#grade")) == 0 {
    advice = text_of(tab, "#remark")
    if advice.ends_with("Press Serve.") {
      tab.click(css(".serve:enabled"))
      served += 1
    } else if advice.starts_with("Chef:") and advice.cut_text(" to the ") is (_, some(place)) {
      label = words.capitalized(place.replace(".", ""))
      tab.click(css(".suggested:not([aria-label^='{label}'])"))
      tab.click(css(".suggested[aria-label^='{label}']"))
    }

    wait(1s)
  }

  served
}

// Fills every order as it comes and washes nothing, until the report appears. `close` is called for
// each case that opens, and has to close it.
pub fn cook_without_washing(tab: BrowserTab, close: fn()) {
  var served = 0
  while tab.count(css("#grade")) == 0 {
    number = served + 1
    label = text_of(tab, "#order-{number} h2")
    dish = Dish.all.first_where(dish => dish.label == label) else {
      pass_second(tab, close)
      continue
    }

    var surfaces = List<Text>()
    for i, part in dish.parts() {
      recipe = recipe_for(part.prep)
      surface = recipe.surfaces[i].name
      tap(tab, "crate-{part.ingredient.name} tool-{surface}")
      if recipe.utensils.first() is some(utensil) { tap(tab, "tool-{utensil.name} tool-{surface}") }
      surfaces.push(surface)
    }

    for _ in 0..3 { pass_second(tab, close) }
    for surface in surfaces { tap(tab, "tool-{surface} plate-{number}") }
    tab.click("Serve order {number}")
    served += 1
    if tab.count(css("dialog")) > 0 { close() }
  }
}

fn pass_second(tab: BrowserTab, close: fn()) {
  wait(1s)
  if tab.count(css("dialog")) > 0 { close() }
}
