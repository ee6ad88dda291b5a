// The proofs cover the calls that return. These check that calls do, however lopsided the votes.

import random
import ratings { Ratings, Scale, five_stars, max_votes, pass_fail }

const widest = Scale { worst: -1000, best: 1000 }

test "groups with wildly different counts are ranked" {
  scale = each(pass_fail, five_stars, Scale { worst: 999, best: 1000 }, widest)
  var rng = random.new(each(0..60)), votes = Ratings<Int, Int>.new(scale)
  for _ in 0..=rng.below(12) {
    ends: List<Int> = [scale.worst, scale.best - 1, scale.best]
    count = min(10.pow(rng.below(16)), max_votes - votes.votes_in(0))
    votes.add(0, rng.below(5), ends[rng.below(3)], count)
  }

  rows = votes.ranking(0)
  prior = votes.prior(0) else panic("the group has votes")
  expect rows.sum(row => row.summary.votes) == votes.votes_in(0)
  expect 0.0 <= prior.item_deviation() <= F64(scale.span())
  expect 0.0 <= prior.vote_deviation <= F64(scale.span())
  expect rows.any(row => row.summary.average <= prior.average)
  expect rows.any(row => row.summary.average >= prior.average)
}

test "a full group on the widest scale is summarized" {
  var votes = Ratings<Int, Int>.new(widest)
  for rating in [-1000, 1000] { votes.add(0, 0, rating, max_votes / 2) }
  summary = votes.summary(0, 0) else panic("the item has votes")
  expect summary.score == 0 and -0.0001 < summary.lower_bound < 0 and summary.is_divided
}

test "filling a group and withdrawing those votes leaves no trace" {
  var votes = Ratings<Int, Int>.new(widest)
  for (item, rating) in [(0, 7), (0, 1000), (1, -1000), (1, 3)] { votes.add(0, item, rating) }
  before = votes.ranking(0)
  (item, rating, count) = (each(0, 2), each(-1000, 1000), max_votes - 4)
  votes.add(0, item, rating, count)
  votes.withdraw(0, item, rating, count)
  expect votes.ranking(0) == before
}

test "a huge unanimous sample's bound is just under its rating, however its sums round" {
  var rng = random.new(each(0..100)), votes = Ratings<Int, Int>.new(widest)
  rating = rng.between(-999, 1000)
  votes.add(0, 0, rating, rng.between(max_votes / 2, max_votes))
  summary = votes.summary(0, 0) else panic("the item has votes")
  expect 0 < (summary.average - summary.lower_bound).units <= 20
}

test "where every vote agrees, every score is that rating" {
  var votes = Ratings<Int, Int>.new(widest)
  for item in 1..=298 { votes.add(0, item, 999, count: item) }
  for row in votes.ranking(0) {
    expect row.summary.score == 999 and row.summary.group_average == 999
  }
}

test "rare successes are told apart" {
  var clicks = Ratings<Text, Int>.new(pass_fail)
  for ad in 1..=5 {
    clicks.add("banners", ad, 0, count: 100_000_000)
    clicks.add("banners", ad, 1, count: 100 * ad)
  }

  expect clicks.ranking("banners").map(row => row.item) == [5, 4, 3, 2, 1]
}

test "families of groups with wildly different counts are ranked" (seed: Int) {
  scale = each(pass_fail, five_stars, Scale { worst: 999, best: 1000 }, widest)
  var rng = random.new(seed), votes = Ratings<Int, Int>.new(scale)
  ends: List<Int> = [scale.worst, scale.best - 1, scale.best]
  for _ in 0..=rng.below(16) {
    group = rng.below(5)
    count = min(10.pow(rng.below(16)), max_votes - votes.votes_in(group))
    votes.add(group, rng.below(3), ends[rng.below(3)], count)
  }

  alone = copy votes
  for group in 0..6 { votes.place(group, 0) }
  family = votes.family_prior(0) else panic("the family has votes")
  expect 0.0 <= family.group_deviation <= F64(scale.span())

  rows = votes.family_ranking(0)
  for group in 0..6 {
    prior = votes.prior(group) else panic("its family has votes")
    own = alone.prior(group)?.average else family.average
    expect min(own, family.average) <= prior.average <= max(own, family.average)
    expect rows.any(row => row.summary.average <= prior.average)
    expect rows.any(row => row.summary.average >= prior.average)
    expect 0.0 <= prior.item_deviation() <= F64(scale.span())
    expect 0.0 <= prior.vote_deviation <= F64(scale.span())
    expect prior.evidence > 0.0 and prior.evidence.is_finite()
  }
}
