// How to play.
import test_tabs
import ./player { start_sunday, text_of }

with test_tabs

test "How to play is in the pause dialog, and explains the apprentice too" {
  tab = start_sunday()
  tab.press("p")
  expect text_of(tab, "dialog li b") == "Cook | Wash | Look innocent | Watch the apprentice"
}
