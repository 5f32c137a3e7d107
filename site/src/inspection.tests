// The inspector's rounds: what she eyes, says and swabs. swabs.tests has what a swab excuses.
import test_tabs { css, wait }
import ./player {
  carry_on, failed_swabs, finish_night, soil_spoon, start_sunday, start_training, tap, text_of,
  wait_until, wash_at,
}

with test_tabs

test "the inspector arrives halfway, eyes the spoon, and passes it if it's clean" {
  tab = start_training()
  wait(59s)
  expect text_of(tab, "#inspector") == "The inspector is due at 1:00."
  wait(1s)
  expect text_of(tab, "#inspector") == "Let's have a look at that spoon…"
  expect tab.count(css("#tool-spoon .suspicion")) == 1
  wait(3s)
  expect text_of(tab, "#inspector") == "The spoon passes. For now."
  expect tab.count(css(".suspicion")) == 0 and text_of(tab, "#tally dd") == "0 | 0 | 0 | 0"
}

test "she stops naming and marking the spoon once it's been whisked away" {
  tab = start_training()
  wait(61s)
  tap(tab, "tool-spoon sink")
  expect text_of(tab, "#inspector") == "Gone, is it? I'll find something else…"
  expect tab.count(css(".suspicion")) == 0 and tab.count(css(".bust > svg")) == 1
}

test "if what she's eyeing is whisked away, she swabs the one thing that's left" {
  set_time_limit(2m)  // It plays for long.
  tab = start_training()
  soil_spoon(tab)
  wait_until(tab, 61)
  expect tab.count(css("#tool-spoon .suspicion")) == 1
  wash_at(tab, 61, "spoon oak_board copper_pan green_board knife cleaver")
  wait_until(tab, 63)
  expect text_of(tab, "dialog .finding") == "A swab at 1:03 found raw egg on the iron pan."
}

test "with nothing to eye she marks nothing, and asks not to be minded until her next round" {
  set_time_limit(2m)  // It plays for long.
  tab = start_training()
  wash_at(tab, 56, "oak_board green_board knife cleaver spoon iron_pan copper_pan")
  for seconds in 60..=71 {
    wait_until(tab, seconds)
    expect text_of(tab, "#inspector") == "Don't mind me." and tab.count(css(".suspicion")) == 0
  }
}

test "with nothing to eye she skips that swab, and her next round is on time" {
  set_time_limit(10m)  // It plays a whole night.
  tab = start_training()
  wash_at(tab, 56, "iron_pan oak_board copper_pan green_board knife cleaver spoon")
  wait_until(tab, 61)
  tap(tab, "crate-egg tool-iron_pan tool-iron_pan bin")
  wait_until(tab, 63)
  expect tab.count(css("dialog")) == 0 and failed_swabs(tab) == "0"
  wash_at(tab, 71, "oak_board copper_pan")
  wait_until(tab, 72)
  expect tab.count(css("#tool-iron_pan .suspicion")) == 1
  wait_until(tab, 75)
  expect text_of(tab, "dialog .finding") == "A swab at 1:15 found raw egg on the iron pan."
  _ = finish_night(tab)
  expect text_of(tab, "[role=tab]") == "Case 1, 1:15"

  // The night lasts 210 seconds. Nothing is marked at 1:03, but a wash and a touch are at 1:01.
  expect tab.count(css(".track [x='30%']")) == 0
  expect tab.count(css("#lane-iron_pan .track svg[x='{6100.0 / 210.0}%']")) == 2
}

test "on Sunday she starts with his hands, and his turn waits for her swab" {
  tab = start_sunday()
  wait_until(tab, 87)
  expect text_of(tab, ".reach") == "1"
  wait_until(tab, 88)
  expect tab.count(css(".reach")) == 0
  wait_until(tab, 90)
  expect text_of(tab, "#inspector") == "Let's have a look at the apprentice's hands…"
  expect tab.count(css("#hands .suspicion")) == 1
  wait_until(tab, 93)
  expect text_of(tab, ".chain.trace-nuts :is(figcaption, time)")
    == "nuts | apprentice's hands | 0:08"
  carry_on(tab)
  expect text_of(tab, "#inspector") == "The apprentice's hands go in my report."
  expect text_of(tab, "#tally dd") == "0 | 0 | 3 | 1"
  for i, countdown in ["", "3", "2", "1", ""] {
    wait_until(tab, 95 + i)
    expect text_of(tab, ".reach") == countdown
  }
}

test "his hands pass if he's washed since his last deed" {
  tab = start_sunday()
  wait_until(tab, 85)
  tab.press("o")
  wait_until(tab, 93)
  expect text_of(tab, "#inspector") == "The apprentice's hands pass. For now."
}
