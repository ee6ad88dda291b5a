// Checks the promised times for a family of 2,000 groups of 50 items, with 1 to 20 votes each.

import random
import ratings { Ratings }

fn main() -> u8 {
  var rng = random.new(1), shop = Ratings<Int, Int>.new(ratings.five_stars)
  for group in 0..2000 {
    shop.place(group, 0)
    for item in 0..50 {
      lowest = rng.between(1, 4)
      for _ in 0..rng.between(1, 20) { shop.add(group, item, rng.between(lowest, 5)) }
    }
  }

  summary = fastest(() => "a score of {shop.summary(0, 0)?.score else panic("it has votes")}")
  ranking = fastest(() => "{shop.family_ranking(0).size.with_commas()} items")
  if summary < 200ms and ranking < 1s { 0 } else { 1 }
}

// The best of several tries, since the machine may be busy with other work.
fn fastest(work: fn() -> Text) -> Duration {
  var best = 1h, outcome = ""
  for _ in 0..10 {
    start = Clock.monotonic()
    outcome = work()
    best = min(best, Clock.monotonic() - start)
  }

  Console.print("{outcome} in {best}")
  best
}
