// A lower bound has to hold for each item, and not only for most of a group's items. The hard case
// is the one item that's worse than many that are alike.

import random
import ratings { Ratings, five_stars, pass_fail }

// An item's chance of each rating, from the worst up.
type Chances = List<F64>

// One poor item among `others` that are usual.
data Lineup { others: Int, usual: Chances, poor: Chances, votes_each: Int }

test "a poor item among many that are alike is at least as good as its bound, about 95% of the time" {
  lineup = each(
    Lineup { others: 200, usual: [0.03, 0.97], poor: [0.3, 0.7], votes_each: 100 },
    Lineup { others: 100, usual: [0.9, 0.1], poor: [0.97, 0.03], votes_each: 200 },
    Lineup { others: 50, usual: [0.5, 0.5], poor: [0.52, 0.48], votes_each: 400 },
    Lineup { others: 200, usual: [0.03, 0.97], poor: [0.8, 0.2], votes_each: 1 },
    Lineup {
      others: 100,
      usual: [0.01, 0.01, 0.03, 0.15, 0.8],
      poor: [0.1, 0.1, 0.1, 0.2, 0.5],
      votes_each: 50,
    },
    Lineup {
      others: 100,
      usual: [0.0, 0.05, 0.7, 0.2, 0.05],
      poor: [0.0, 0.2, 0.7, 0.1, 0.0],
      votes_each: 100,
    },
  )
  scale = if lineup.poor.size == 2 { pass_fail } else { five_stars }
  var quality = F64(scale.worst)
  for steps, chance in lineup.poor { quality += F64(steps) * chance }

  // A lineup is slow to draw, so each is tried with ten poor items in turn.
  var rng = random.new(5), held = 0
  for _ in 0..100 {
    var alike = Ratings<Int, Int>.new(scale)
    for item in 1..=lineup.others {
      draw(edit rng, edit alike, item, lineup.usual, lineup.votes_each)
    }

    for _ in 0..10 {
      var all = copy alike
      draw(edit rng, edit all, 0, lineup.poor, lineup.votes_each)
      summary = all.summary(0, 0) else panic("the item has votes")
      if F64(summary.lower_bound) <= quality { held += 1 }
    }
  }

  expect held >= 936  // This is 95%, less two standard errors of the simulation.
}

fn draw(edit rng: random.Rng, edit all: Ratings<Int, Int>, item: Int, chances: [F64], votes: Int) {
  for _ in 0..votes {
    steps = rng.weighted(chances) else panic("some rating is possible")
    all.add(0, item, all.scale.worst + steps)
  }
}
