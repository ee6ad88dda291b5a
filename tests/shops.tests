// The groups and families that the tests of families share.

import random
import ratings { Ratings, five_stars, pass_fail }

pub type Shop = Ratings<Text, Int>

// Gives a group items of 100 votes, which average 3.8, 4 and 4.2 in turn, less `lower_by`.
pub fn stock_usual(
  edit shop: Shop,
  group: Text,
  items: Int = 3,
  lower_by: Int = 0,
  times: Int = 1,
) {
  for item in 0..items {
    liked = 40 + 10 * (item % 3)
    shop.add(group, item, 5 - lower_by, liked * times)
    shop.add(group, item, 3 - lower_by, (100 - liked) * times)
  }
}

// A shop whose family "home" has this many usual groups.
pub fn usual_shop(groups: Int) -> Shop {
  var shop = Shop.new(five_stars)
  for n in 0..groups {
    stock_usual(edit shop, "usual {n}")
    shop.place("usual {n}", "home")
  }

  shop
}

// Items that get from 1 to 20 trials, all in family 0. Each group's true rate is drawn from
// `lowest` to `highest`, and each item's from within 10 points of that. It returns the items' rates
// too.
pub fn drawn_family(
  seed: Int,
  group_size: Int,
  lowest: F64,
  highest: F64,
  items: Int = 3000,
) -> (Ratings<Int, Int>, List<F64>) {
  var rng = random.new(seed), trials = Ratings<Int, Int>.new(pass_fail), rates = List<F64>()
  for group in 0..items / group_size {
    trials.place(group, 0)
    usual = lowest + (highest - lowest) * rng.float()
    for _ in 0..group_size {
      rate = usual + 0.1 * (2.0 * rng.float() - 1.0)
      for _ in 0..rng.between(1, 20) {
        trials.add(group, rates.size, if rng.chance(rate) { 1 } else { 0 })
      }

      rates.push(rate)
    }
  }

  (trials, rates)
}
