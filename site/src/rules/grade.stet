// The night's score and its letter.

pub const returned_penalty = 12
pub const swab_penalty = 5

pub table Grade | letter: Str | least_score: Int {
  a             | "A"         | 90
  b             | "B"         | 75
  c             | "C"         | 55
  d             | "D"         | 35
  f             | "F"         | 0
}

pub data Tally {
  enjoyed: Size = 0,
  returned: Size = 0,
  walked_out: Size = 0,
  failed_swabs: Size = 0,
}

pub fn Tally.guests(self) -> Int { @enjoyed + @returned + @walked_out }

// The percentage of guests who were fed, rounded down.
pub fn Tally.percent_fed(self) -> Int {
  spec seated = @enjoyed + @returned + @walked_out
  claim if seated == 0 {
    result == 0
  } else {
    result * seated <= 100 * @enjoyed < (result + 1) * seated
  }

  if @guests() == 0 { 0 } else { 100 * @enjoyed / @guests() }
}

// The points less the deductions, which may be negative.
pub fn Tally.balance(self) -> Int {
  @percent_fed() - returned_penalty * @returned - swab_penalty * @failed_swabs
}

pub fn Tally.score(self) -> Int {
  claim 0 <= result <= 100
  claim result == max(0, @percent_fed() - 12 * @returned - 5 * @failed_swabs)

  max(0, @balance())
}

pub fn Tally.grade(self) -> Grade {
  // Nobody gets an A after putting a guest at risk, or passes by keeping an idle kitchen clean.
  claim if @returned > 0 { result != :a }
  claim if @enjoyed == 0 { result == :f }
  claim if @enjoyed > 0 and @enjoyed == @guests() and @failed_swabs == 0 { result == :a }
  claim result == grade_for(@score())

  grade_for(@score())
}

pub fn grade_for(score: Int) -> Grade {
  claim (result == :a) == (score >= 90)
  claim (result == :b) == (75 <= score < 90)
  claim (result == :c) == (55 <= score < 75)
  claim (result == :d) == (35 <= score < 55)

  Grade.all.first_where(grade => score >= grade.least_score) else :f
}

expect Tally { enjoyed: 6, returned: 1, walked_out: 2, failed_swabs: 3 }.score() == 66 - 12 - 15
expect Tally { enjoyed: 1, returned: 9 }.score() == 0

test "each letter starts at its own score" {
  letters = [2, 3, 5, 6, 9, 10, 13, 14].map(n => Tally { enjoyed: 1, failed_swabs: n }.grade())
  expect letters == [:a, :b, :b, :c, :c, :d, :d, :f]
}
