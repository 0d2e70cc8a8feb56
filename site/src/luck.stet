// Where practice gets its animals from. It's a port so that a test can choose them, as it chooses a
// dive's by saving one.
pub port Luck {
  seed() -> Int
}

pub data PureChance {}

pub PureChance is Luck {
  fn seed(self) -> Int { Random.below(1 << 48) }
}
