// Steps and questions that the page's tests share.
import test_tabs { BrowserTab, css, open_tab, wait }

pub fn start_training() -> BrowserTab {
  tab = open_tab("/")
  tab.click("Play Training")
  tab
}

// Taps each of these stations in turn, by its id.
pub fn tap(tab: BrowserTab, ids: Str) {
  for id in ids.split(' ') { tab.click(css("#{id}")) }
}

pub fn text_of(tab: BrowserTab, selector: Str) -> Text { tab.texts(css(selector)).join(" | ") }
pub fn state_of(tab: BrowserTab, tool: Str) -> Text { text_of(tab, "#tool-{tool} .state") }
pub fn is_holding(tab: BrowserTab) -> Bool { tab.count(css(".station[aria-pressed=true]")) > 0 }

// Serves training's first two orders without washing up, so the second comes back at 0:09.
pub fn serve_eggy_guacamole(tab: BrowserTab) {
  plate_scramble_on_toast(tab)
  tab.click("Serve order 1")
  wait(3s)
  tap(tab, "crate-avocado tool-oak_board tool-spoon tool-oak_board crate-bread tool-copper_pan")
  wait(3s)
  tap(tab, "tool-oak_board plate-2 tool-copper_pan plate-2")
  tab.click("Serve order 2")
}

// Training's first order. It takes three seconds, and leaves egg on the iron pan and the spoon.
pub fn plate_scramble_on_toast(tab: BrowserTab) {
  tap(tab, "crate-egg tool-iron_pan tool-spoon tool-iron_pan crate-bread tool-copper_pan")
  wait(3s)
  tap(tab, "tool-iron_pan plate-1 tool-copper_pan plate-1")
}
