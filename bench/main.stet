// Times a group of a million items, in which a few are very popular and most have a few votes.

import random
import ratings { Ratings }

const items = 1_000_000

fn main() {
  var rng = random.new(1), reviews = Ratings<Text, Int>.new(ratings.five_stars)
  timed("voting", () => {
    for item in 1..=items {
      lowest = rng.between(1, 4)
      for _ in 0..2 * items / item { reviews.add("all", item, rng.between(lowest, 5)) }
    }

    "{reviews.votes_in("all").with_commas()} votes"
  })

  timed(
    "one summary",
    () => "a score of {reviews.summary("all", 1)?.score else panic("it has votes")}",
  )
  timed("ranking", () => "{reviews.ranking("all").size.with_commas()} items")
}

fn timed<E>(job: Str, work: fn() -> Text fails E) fails E {
  start = Clock.monotonic()
  outcome = work()
  Console.print("{job}: {outcome} in {Clock.monotonic() - start}")
}
