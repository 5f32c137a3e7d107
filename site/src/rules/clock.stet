// The game counts time in whole ticks, so the same moves always give the same night.
pub const second = 10

pub fn clock_text(ticks: Int) -> Text {
  seconds = ticks / second
  "{seconds / 60}:{(seconds % 60).zero_pad(2)}"
}

expect clock_text(0) == "0:00" and clock_text(659) == "1:05"
