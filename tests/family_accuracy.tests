// Simulates families whose true rates are known.

import random
import ratings { Ratings, pass_fail }
import ./shop_helpers { drawn_family }

test "a family makes scores more accurate, and its bounds hold" {
  set_time_limit(120s)
  group_size = each(1, 2, 5)
  (lowest, highest) = each((0.7, 0.8), (0.15, 0.85))
  (trials, rates) = drawn_family(each(1, 2, 3), group_size, lowest, highest)
  rows = trials.family_ranking(0)
  var alone = copy trials
  for placement in trials.placements() { alone.take_out(placement.group) }

  var squares = 0.0, squares_alone = 0.0
  for row in rows {
    by_itself = alone.summary(row.group, row.item) else panic("it has votes")
    squares += (F64(row.summary.score) - rates[row.item]).powi(2)
    squares_alone += (F64(by_itself.score) - rates[row.item]).powi(2)
  }

  expect rows.size == 3000 and squares < squares_alone
  expect lowest < 0.7 or (squares / 3000.0).sqrt() <= 0.07
  expect 100 * rows.count(row => F64(row.summary.lower_bound) <= rates[row.item]) >= 94 * 3000
}

test "among thousands of tiny samples in small groups, the top of a family's list is truly good" {
  set_time_limit(120s)
  (group_size, usual, most_votes) = (each(1, 2, 5), each(0.1, 0.5, 0.9), each(4, 10, 25))
  var rng = random.new(3), all = Ratings<Int, Int>.new(pass_fail)
  rates = List.filled_by(3000, _ => usual + 0.06 * (2.0 * rng.float() - 1.0))
  for item, rate in rates {
    all.place(item / group_size, 0)
    for _ in 0..if item < 100 { 2000 } else { rng.between(1, most_votes) } {
      all.add(item / group_size, item, if rng.chance(rate) { 1 } else { 0 })
    }
  }

  // Dozens of items have the votes to show that they're better than usual.
  for row in all.family_ranking(0)[..10] { expect rates[row.item] > usual }

  // A score is only a best guess, so it may be wrong about a sample that's more than tiny.
  for row in all.family_ranking(0, by: :score)[..10] {
    expect rates[row.item] > usual or row.summary.votes > 10
  }
}
