// Where many votes show that a group's items are alike, a newcomer's vote mustn't overturn that.

import random
import ratings { five_stars, pass_fail }
import ./crowd_helpers { drawn_crowd }
import ./shop_helpers { Shop, add_liked, add_loved_five, add_proven_five, run_trials }

const newcomer = 100

test "one lucky trial doesn't top a group of proven items" {
  var trials = Shop.new(pass_fail)
  add_proven_five(edit trials, "ads")
  trials.add("ads", newcomer, 1)
  for n in 1..=each(9, 0) { trials.add("ads", newcomer + n, 0) }

  rows = trials.ranking("ads", by: each(:lower_bound, :score))
  expect rows[0].item == 4 and rows[1..].all(row => row.summary.score < rows[0].summary.score)
  lucky = trials.summary("ads", newcomer) else panic("it has a vote")
  expect 0.008 <= lucky.group_average <= 0.02 and 0.008 <= lucky.score <= 0.02
}

test "one lucky trial scores little in a group that passes one trial in a thousand" {
  var trials = Shop.new(pass_fail)
  for item in 0..20 { add_liked(edit trials, "ads", item, 8 + item % 5, 10_000) }
  for n in 0..100 {
    trials.add("ads", newcomer + n, if n == 0 { 1 } else { 0 })
  }

  expect trials.summary("ads", newcomer) is some(lucky) and lucky.score < 0.002
}

test "beside three proven items, thirty tiny samples seldom put a fluke first" {
  var rng = random.new(1), upsets = 0
  for _ in 0..500 {
    var trials = Shop.new(pass_fail)
    for item in 0..33 {
      count = if item < 3 { 10_000 } else { rng.between(1, 3) }
      run_trials(edit rng, edit trials, "ads", item, 0.005 + 0.01 * rng.float(), count)
    }

    rows = trials.ranking("ads")
    if rows[0].item >= 3 and rows[0].summary.lower_bound > 0.015 { upsets += 1 }
  }

  expect upsets <= 10
}

test "it takes three proven items to put a lone pass down to luck, as the README says" {
  (proven, score) = each((2, 0.6), (3, 0.014), (5, 0.011))
  var trials = Shop.new(pass_fail)
  for item in 0..proven {
    add_liked(edit trials, "ads", item, 80 + 10 * ((item + 2) % 5), 10_000)
  }

  trials.add("ads", newcomer, 1)
  expect trials.summary("ads", newcomer) is some(lucky)
    and F64(lucky.score).is_near(score, score / 20.0)
}

test "a newcomer's vote counts for little either way, and leaves no trace once it's withdrawn" {
  var trials = Shop.new(pass_fail)
  add_proven_five(edit trials, "ads")
  before = trials.ranking("ads")
  trials.add("ads", newcomer, 1)
  expect trials.summary("ads", newcomer) is some(lucky) and F64(lucky.score).to_fixed(4) == "0.0109"

  trials.change("ads", newcomer, from: 1, to: 0)
  unlucky = trials.summary("ads", newcomer) else panic("it has a vote")
  expect F64(unlucky.score).to_fixed(4) == "0.0100" and unlucky.lower_bound == 0

  trials.withdraw("ads", newcomer, 0)
  expect trials.ranking("ads") == before
}

test "one one-star vote hardly moves a loved group's average" {
  var shop = Shop.new(five_stars)
  add_loved_five(edit shop, "kettles")
  shop.add("kettles", newcomer, 1)
  expect shop.prior("kettles") is some(kettles) and 4.75 <= kettles.average <= 4.81
}

test "among five or more proven items that are alike, no newcomer's vote moves any score far" {
  var rng = random.new(each(0..400))
  crowd = drawn_crowd(edit rng)
  var shop = Shop.new(crowd.scale)
  crowd.add_proven(edit rng, edit shop, "all", items: rng.between(5, 30))
  crowd.add_thin(edit rng, edit shop, "all", [0, 10, 100][rng.below(3)], most: rng.between(1, 10))
  shop.add("all", newcomer, each(crowd.scale.worst, crowd.scale.best))
  for row in shop.ranking("all") { expect crowd.is_recognized(row.summary) }
}

test "one lucky trial hardly changes how much proven items are said to differ" {
  var trials = Shop.new(pass_fail)
  add_proven_five(edit trials, "ads")
  before = trials.prior("ads")?.item_deviation() else panic("it has votes")
  trials.add("ads", newcomer, 1)
  expect trials.prior("ads") is some(ads) and ads.item_deviation().is_near(before, 0.0005)
}

test "an item that differs over many trials still stands out" {
  var trials = Shop.new(pass_fail)
  add_proven_five(edit trials, "ads")
  add_liked(edit trials, "ads", newcomer, 500, 1000)
  rows = trials.ranking("ads", by: each(:lower_bound, :score))
  expect rows[0].item == newcomer and rows[0].summary.score > 0.45
}
