// A ranking puts the luckiest samples first, so its top has to be checked apart from the rest.

import random
import ratings { Ratings, five_stars, pass_fail }
import ./shop_helpers { Shop, add_liked }

test "among thousands of tiny samples, the top of the list is truly good" {
  scale = each(pass_fail, five_stars)
  usual = each(0.1, 0.3, 0.5, 0.7, 0.9)
  range = each(0.03, 0.06)
  most_votes = each(4, 10, 25)

  // Each vote is for an end of the scale, which is when luck counts most.
  var rng = random.new(3), all = Ratings<Int, Int>.new(scale)
  rates = List.filled_by(3000, _ => usual + range * (2.0 * rng.float() - 1.0))
  for item, rate in rates {
    for _ in 0..if item < 100 { 2000 } else { rng.between(1, most_votes) } {
      all.add(0, item, if rng.chance(rate) { scale.best } else { scale.worst })
    }
  }

  // Dozens of items have the votes to show that they're better than usual.
  for by in ratings.Order.all {
    for row in all.ranking(0, by)[..10] { expect rates[row.item] > usual }
  }
}

test "a standout starts slowly among very many items that are alike, but not among a few" {
  (others, passes, score) =
    each((1000, 10, "0.01"), (1000, 20, "0.50"), (1000, 100, "0.90"), (5, 10, "0.92"))
  var trials = Shop.new(pass_fail)
  for item in 1..=others { add_liked(edit trials, "ads", item, 100, 10_000) }
  trials.add("ads", 0, 1, passes)
  expect trials.summary("ads", 0) is some(standout) and F64(standout.score).to_fixed(2) == score
}
