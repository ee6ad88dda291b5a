// How much a group's items really differ, as `item_deviation` reports it.

import random
import ratings { Scale, five_stars, pass_fail }
import ./model_helpers { total }
import ./shop_helpers { Shop }

// Gives an item votes that have this average, from the two ratings that are nearest to it.
fn add_averaging(edit shop: Shop, group: Text, item: Int, average: F64, votes: Int = 1000) {
  points = (average * F64(votes)).round().to_int() else panic("it's small")
  low = min(points.floor_div(votes), shop.scale.best - 1)
  shop.add(group, item, low + 1, points - low * votes)
  shop.add(group, item, low, votes - (points - low * votes))
}

fn deviation(shop: Shop, group: Text) -> F64 {
  shop.prior(group)?.item_deviation() else panic("it or its family has votes")
}

test "items at opposite ends of the scale differ most" {
  (scale, lows, low, high, right) = each(
    (pass_fail, 50, 0.4, 0.6, 0.1),
    (pass_fail, 50, 0.05, 0.95, 0.45),
    (pass_fail, 50, 0.0, 1.0, 0.5),
    (pass_fail, 10, 0.0, 0.999, 0.3),
    (five_stars, 50, 1.1, 4.9, 1.9),
  )
  var shop = Shop.new(scale)
  for item in 0..100 {
    add_averaging(edit shop, "a", item, if item < lows { low } else { high })
  }

  expect deviation(shop, "a").is_near(right, right / 10.0)
}

test "a family whose items are at opposite ends expects that of a group too thin to show it" {
  var trials = Shop.new(pass_fail)
  for group in ["a", "b"] {
    for item in 0..100 { add_averaging(edit trials, group, item, F64(item % 2)) }
  }

  for group in ["a", "b", "one item", "empty"] { trials.place(group, "home") }
  if each(false, true) { add_averaging(edit trials, "one item", 0, 1.0) }
  expect deviation(trials, each("a", "one item", "empty")).is_near(0.5, 0.05)
}

test "with many votes each, item_deviation is the standard deviation of the items' averages" {
  var rng = random.new(each(0..300))
  var shop = Shop.new([pass_fail, five_stars, Scale { worst: -50, best: 50 }][rng.below(3)])

  // The first two items are at the ends of a range, and in some groups the rest are too.
  (width, is_split) = (F64(shop.scale.span()) * 0.2.powi(rng.below(4)), rng.chance(0.5))
  averages = List.filled_by(rng.between(2, 50), item => {
    place = if is_split or item < 2 { F64(item % 2) } else { rng.float() }
    F64(shop.scale.worst) + width * place
  })

  for item, average in averages {
    add_averaging(edit shop, "a", item, average, 10.pow(rng.between(6, 9)))
  }

  // Another group of the family has items that are all alike, or at the ends of the scale.
  apart = rng.below(2) * shop.scale.span()
  for item in 0..20 {
    add_averaging(edit shop, "b", item, F64(shop.scale.worst + item % 2 * apart))
  }

  if each(false, true) {
    for group in ["a", "b"] { shop.place(group, "home") }
  }

  mean = total(averages, average => average) / F64(averages.size)
  right = (total(averages, average => (average - mean).powi(2)) / F64(averages.size)).sqrt()
  expect deviation(shop, "a").is_near(right, right / 20.0)
}

test "a few trials each are enough to show how much items differ" {
  var trials = Shop.new(pass_fail)
  votes = each(2, 3, 10)
  for item in 0..100 { add_averaging(edit trials, "a", item, F64(item % 2), votes) }
  expect deviation(trials, "a").is_near(0.5, 0.05)
}

test "one item can't show how much items differ, so the weight's guess stands" {
  var shop = Shop.new(five_stars)
  for stars in [1, 5] { shop.add("a", 0, stars, count: 500) }
  expect deviation(shop, "a").to_fixed(2) == "0.63"
}

test "with one trial each, item_deviation is the weight's guess, or else the family's figure" {
  var trials = Shop.new(pass_fail)
  for item in 0..100 { trials.add("thin", item, item % 2) }
  expect trials.prior("thin") is some(thin) and thin.average == 0.5 and thin.weight == 10
  for row in trials.ranking("thin") {
    expect F64(row.summary.score).to_fixed(4) == if row.item % 2 == 1 { "0.5455" } else { "0.4545" }
  }

  expect deviation(trials, "thin").to_fixed(4) == "0.1515"

  for group in ["a", "b"] {
    for item in 0..100 { trials.add(group, item, item % 2, count: 1000) }
  }

  for group in ["a", "b", "thin"] { trials.place(group, "home") }
  expect deviation(trials, "thin").to_fixed(2) == "0.50"
}
