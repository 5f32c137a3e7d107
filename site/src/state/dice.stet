// Where a night's seed comes from. It's a port so that a test can know which night it's playing.

pub port Dice {
  seed() -> Int
}

pub data FairDice {}

pub FairDice is Dice {
  fn seed(self) -> Int { Random.below(Int.max_value()) }
}
