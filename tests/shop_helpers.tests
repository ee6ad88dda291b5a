// The items, groups and families that many tests start from, whether of lone groups or of families.

import random
import ratings { Ratings, five_stars, pass_fail }

pub type Shop = Ratings<Text, Int>

// Gives a group items of 100 votes, which average 3.8, 4 and 4.2 in turn, less `lower_by`.
pub fn add_usual_items(
  edit shop: Shop,
  group: Text,
  items: Int = 3,
  lower_by: Int = 0,
  times: Int = 1,
) {
  for item in 0..items {
    liked = 40 + 10 * (item % 3)
    shop.add(group, item, 5 - lower_by, liked * times)
    shop.add(group, item, 3 - lower_by, (100 - liked) * times)
  }
}

// A shop whose family "home" has this many usual groups.
pub fn usual_shop(groups: Int) -> Shop {
  var shop = Shop.new(five_stars)
  for n in 0..groups {
    add_usual_items(edit shop, "usual {n}")
    shop.place("usual {n}", "home")
  }

  shop
}

// Gives an item this many votes. Those that liked it are the best, and the rest are a step lower.
pub fn add_liked(edit shop: Shop, group: Text, item: Int, liked: Int, votes: Int) {
  shop.add(group, item, shop.scale.best, liked)
  shop.add(group, item, shop.scale.best - 1, votes - liked)
}

// Gives a group the items 0 to 4, which pass from 80 to 120 of 10,000 trials.
pub fn add_proven_five(edit trials: Shop, group: Text) {
  for item in 0..5 { add_liked(edit trials, group, item, 80 + 10 * item, 10_000) }
}

// Gives a group the items 0 to 4, which have 1,000 votes each and average from 4.78 to 4.82.
pub fn add_loved_five(edit shop: Shop, group: Text) {
  for item in 0..5 { add_liked(edit shop, group, item, 780 + 10 * item, 1000) }
}

// Gives an item random trials.
pub fn run_trials(
  edit rng: random.Rng,
  edit trials: Shop,
  group: Text,
  item: Int,
  rate: F64,
  count: Int,
) {
  var passed = 0
  for _ in 0..count {
    if rng.chance(rate) { passed += 1 }
  }

  add_liked(edit trials, group, item, passed, count)
}

// Items that get from 1 to 20 trials, all in family 0. Each group's true rate is drawn from
// `lowest` to `highest`, and each item's from within 10 points of that. It returns the items' rates
// too.
pub fn drawn_family(
  seed: Int,
  group_size: Int,
  lowest: F64,
  highest: F64,
  items: Int = 3000,
) -> (Ratings<Int, Int>, List<F64>) {
  var rng = random.new(seed), trials = Ratings<Int, Int>.new(pass_fail), rates = List<F64>()
  for group in 0..items / group_size {
    trials.place(group, 0)
    usual = lowest + (highest - lowest) * rng.float()
    for _ in 0..group_size {
      rate = usual + 0.1 * (2.0 * rng.float() - 1.0)
      for _ in 0..rng.between(1, 20) {
        trials.add(group, rates.size, if rng.chance(rate) { 1 } else { 0 })
      }

      rates.push(rate)
    }
  }

  (trials, rates)
}
