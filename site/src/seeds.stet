// Where each day's jobs get their seed. It's a port so that a page test can play a known day.
pub port Seeds {
  next() -> Int
}

pub data RandomSeeds {}

pub RandomSeeds is Seeds {
  fn next(self) -> Int { Random.below(1 << 30) }
}
