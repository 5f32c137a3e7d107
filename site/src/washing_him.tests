// Sending the apprentice to the sink.
import test_tabs { css, wait }
import ./player { hands_of, is_holding, start_night, start_sunday, state_of, tap, text_of }

with test_tabs

test "he refuses to wash clean hands, and says why" {
  tab = start_sunday()
  wait(6s)
  if each(true, false) { tab.press("o") } else { tap(tab, "hands sink") }
  expect text_of(tab, "#remark") == "“But my hands are clean!” says the apprentice."
  expect hands_of(tab) == "clean" and text_of(tab, "#sink .state") == "empty"
  wait(2s)
  expect hands_of(tab) == "used" and tab.name_of(css("#hands")) == "Apprentice's hands: used"
}

type Way = drag | taps | key | key_and_sink_key | tap_and_key

test "a drag, two taps or his key sends him away for five seconds" {
  set_time_limit(2m)  // It needs Chromium.
  tab = start_sunday()
  wait(10s)
  match Way.all[each(0..Way.all.size)] {
    :drag => tab.drag(css("#hands"), css("#sink"))
    :taps => tap(tab, "hands sink")
    :key => tab.press("o")
    :key_and_sink_key => for key in ["o", "i"] { tab.press(key) }
    :tap_and_key => {
      tap(tab, "hands")
      tab.press("o")
    }
  }

  expect hands_of(tab) == "back in 5" and not is_holding(tab)
  expect text_of(tab, "#sink .state") == "washing 1" and text_of(tab, "#remark") == ""
  tab.press("o")
  expect text_of(tab, "#remark") == "The apprentice is still at the sink."
  wait(5s)
  expect hands_of(tab) == "clean"
}

test "he goes only to the sink, and takes nothing" {
  tab = start_sunday()
  wait(8s)
  tap(tab, "hands")
  expect text_of(tab, ".accepting b") == "Sink"
  tap(tab, "tool-oak_board tool-spoon")
  expect text_of(tab, "#remark") == "You can only send the apprentice to the sink."
  tab.press("o")
  expect hands_of(tab) == "used" and not is_holding(tab)
  expect state_of(tab, "oak_board") == "clean" and state_of(tab, "spoon") == "clean"
}

test "on another night he isn't there, and his key does nothing" {
  tab = start_night("Friday")
  tap(tab, "tool-spoon")
  tab.press("o")
  expect tab.count(css("#hands")) == 0 and text_of(tab, "#remark") == "" and is_holding(tab)
}
