import random
import ./tally { Tally }
import ./tally_helpers { drawn_tally, learned_from, tally_of }

test "a group learns how much its simulated items differ" {
  // Success rates are uniform within `range` of 0.5, and most items have few trials.
  range = each(0.05, 0.15, 0.4)
  var rng = random.new(each(1, 2, 3)), tallies = List<Tally>()
  for rank in 1..=2000 {
    rate = 0.5 + range * (2.0 * rng.float() - 1.0)
    tallies.push(drawn_tally(edit rng, if rank % 4 == 0 { 300 } else { 1 + rank % 7 }, rate, 1))
  }

  prior = learned_from(tallies)
  between = range * range / 3.0
  expect (prior.item_deviation() / between.sqrt()).is_near(1.0, 0.15)
  expect (F64(prior.weight) * between / (0.25 - between)).is_near(1.0, 0.3)
  expect 0.48 <= prior.average <= 0.52
}

test "with equal samples, what a group learns agrees with the analysis of variance" {
  // Items average 2 or 4, so the mean square is 3 between them and 1 within. The variance of their
  // qualities is then (3 - 1) / 3.
  prior = learned_from(
    List.filled(2000, tally_of([1, 1, 1, 0, 0])) + List.filled(2000, tally_of([0, 0, 1, 1, 1]))
  )
  expect prior.average == 3
  expect F64(prior.weight).is_near(1.5, 0.005) and prior.vote_deviation.is_near(1.0, 0.001)
}

test "items that are alike get a strong pull, and items that differ get a weak one" {
  expect learned_from(List.filled(20, tally_of([50, 50]))).weight > 500
  expect learned_from(
    List.filled(10, tally_of([90, 10])) + List.filled(10, tally_of([10, 90]))
  ).weight == 1
}

test "votes that can't show how items differ get the default weight" {
  expect learned_from([tally_of([0, 1])]).weight == 10
  expect learned_from([tally_of([3, 9, 40])]).weight == 10
  expect learned_from([tally_of([0, 7, 0]), tally_of([0, 300, 0])]).weight == 10
  expect learned_from(
    List.filled(500, tally_of([1, 0])) + List.filled(900, tally_of([0, 1]))
  ).weight == 10
}

test "a best seller sets neither the average nor the scatter of votes" {
  prior =
    learned_from(List.filled(50, tally_of([2, 4, 8, 4, 2])) + [tally_of([0, 0, 0, 1, 9_999_999])])
  expect 3 < prior.average < 3.2
  expect prior.vote_deviation.is_near(1.1, 0.05)
}

test "a few identical giants don't hide how much the other items differ" {
  giants = List.filled(20, tally_of([500_000_000, 500_000_000]))
  expect learned_from(
    giants + List.filled(500, tally_of([8, 2])) + List.filled(500, tally_of([2, 8]))
  ).weight < 3
}

test "fifty identical giants make a huge weight nearly as likely, but don't hide that others differ" {
  giants = List.filled(50, tally_of([500_000, 500_000]))
  others = List.filled(200, tally_of([8, 2])) + List.filled(200, tally_of([2, 8]))
  expect 3.4 < learned_from(giants + others).weight < 3.6
}

test "the best weight is found when another that's close to it fits nearly as well" {
  var tallies = List.filled(22, tally_of([100_000, 100_000]))
  tallies += List.filled(96, tally_of([6, 0])) + List.filled(96, tally_of([0, 6]))
  tallies += List.filled(77, tally_of([3886, 4535])) + List.filled(77, tally_of([4535, 3886]))
  expect 2.5 < learned_from(tallies).weight < 4
}
