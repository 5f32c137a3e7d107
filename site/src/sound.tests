// What the kitchen plays, and turning that off.
import test_tabs { css, open_tab, wait }
import ./player { carry_on, failed_swabs, serve_eggy_guacamole, soil_spoon, wait_until, wash_at }
import ./state/sound { Cue, Speaker }

with test_tabs

data QuietSpeaker {}

QuietSpeaker is Speaker {
  fn play(self, _cue: Cue) {}
}

// The notes of each sound that's played during these steps, in hertz.
fn heard_during(steps: fn()) -> List<List<F64>> {
  earlier = Speaker.play.calls.size
  steps()
  Speaker.play.calls[earlier..].map(call => call.args.cue.notes)
}

test "a failed swab plays three falling notes, and its repeat plays them once more"
    with Speaker = QuietSpeaker {} {
  set_time_limit(2m)  // It plays for long.
  falling: List<F64> = [311.0, 294.0, 208.0]
  tab = open_tab("/")
  tab.click("Play Training")
  soil_spoon(tab)
  wait_until(tab, 62)
  expect heard_during(() => wait_until(tab, 63)) == [falling]
  carry_on(tab)
  wash_at(tab, 71, "oak_board copper_pan green_board knife cleaver iron_pan")
  wait_until(tab, 74)
  expect heard_during(() => wait_until(tab, 75)) == [falling]
  expect tab.count(css("dialog")) == 0 and failed_swabs(tab) == "2"
  expect heard_during(() => wait(5s)) == []
}

test "the game plays with sound, which stays off after a reload once it's muted" {
  set_time_limit(2m)  // It needs Chromium.
  tab = open_tab("/")
  tab.click("Play Training")
  serve_eggy_guacamole(tab)
  carry_on(tab)
  expect tab.attribute("Sound", "aria-pressed") == "true"
  tab.click("Sound")
  tab.reload()
  tab.click("Play Friday")
  expect tab.attribute("Sound", "aria-pressed") == "false"
}
