// Where many votes show that a family's groups are alike, a newcomer's vote mustn't overturn that.

import random
import ratings { five_stars, pass_fail }
import ./crowd_helpers { drawn_crowd }
import ./shop_helpers { Shop, add_liked, add_loved_five, add_proven_five }

// Five groups of the proven five, and the groups "new" and "empty", which have no votes.
fn proven_family() -> Shop {
  var trials = Shop.new(pass_fail)
  for group in ["a", "b", "c", "d", "e"] { add_proven_five(edit trials, group) }
  for group in ["a", "b", "c", "d", "e", "new", "empty"] { trials.place(group, "home") }
  trials
}

test "one lucky trial in a new group doesn't upset its family" {
  var trials = proven_family()
  trials.add("new", 0, 1)
  expect trials.family_prior("home") is some(home) and 0.008 <= home.average <= 0.02
  expect trials.prior("empty") is some(empty) and 0.008 <= empty.average <= 0.02
  expect trials.summary("new", 0) is some(lucky) and 0.008 <= lucky.score <= 0.02
  expect trials.family_ranking("home", by: each(:lower_bound, :score))[0].item == 4
}

test "a lucky trial in a new group scores more beside two proven groups than beside three" {
  (gone, score) = each((3, "0.033"), (2, "0.013"))
  var trials = proven_family()
  for group in ["a", "b", "c"][..gone] { trials.take_out(group) }
  trials.add("new", 0, 1)
  expect trials.summary("new", 0) is some(lucky) and F64(lucky.score).to_fixed(3) == score
}

test "a lucky trial in a group of its own tops one proven group, and tops two only by score" {
  var trials = Shop.new(pass_fail)
  add_proven_five(edit trials, "a")
  trials.add("new", 0, 1)
  for group in ["a", "new"] { trials.place(group, "home") }
  expect trials.family_prior("home") is some(home) and F64(home.average).to_fixed(2) == "0.19"
  expect trials.summary("new", 0) is some(lucky) and F64(lucky.score).to_fixed(2) == "0.37"
  for by in ratings.Order.all { expect trials.family_ranking("home", by)[0].group == "new" }

  add_proven_five(edit trials, "b")
  trials.place("b", "home")
  expect trials.summary("new", 0) is some(lucky) and F64(lucky.score).to_fixed(2) == "0.03"
  expect trials.family_ranking("home", by: :score)[0].group == "new"
  expect trials.family_ranking("home").last()?.group == "new"
}

test "beside a lucky trial in a new group, it's the proven groups that count, as the README says" {
  (groups, items, score) = each((1, 30, "0.38"), (2, 1, "0.68"), (3, 1, "0.05"))
  var trials = Shop.new(pass_fail)
  for group in 0..groups {
    for item in 0..items { add_liked(edit trials, "{group}", item, 100, 10_000) }
    trials.place("{group}", "home")
  }

  trials.add("new", 0, 1)
  trials.place("new", "home")
  expect trials.summary("new", 0) is some(lucky) and F64(lucky.score).to_fixed(2) == score
}

test "a lucky trial in a proven group is put down to luck by three proven items in its family" {
  (groups, score) = each((2, "0.62"), (3, "0.03"))
  var trials = Shop.new(pass_fail)
  for group in 0..groups {
    add_liked(edit trials, "{group}", 0, 100, 10_000)
    trials.place("{group}", "home")
  }

  trials.add("0", 1, 1)
  expect trials.summary("0", 1) is some(lucky) and F64(lucky.score).to_fixed(2) == score
}

test "one one-star vote in a new group doesn't upset its family" {
  var shop = Shop.new(five_stars)
  for group in ["a", "b", "c", "d", "e"] { add_loved_five(edit shop, group) }
  for group in ["a", "b", "c", "d", "e", "new"] { shop.place(group, "home") }
  shop.add("new", 0, 1)
  expect shop.family_prior("home") is some(home) and 4.75 <= home.average <= 4.81
}

test "one pass among a new group's twenty lone trials doesn't make that group look different" {
  var trials = Shop.new(pass_fail)
  for group in ["a", "b", "c", "d", "e"] {
    for item in 0..5 { add_liked(edit trials, group, item, 8 + item, 10_000) }
  }

  for group in ["a", "b", "c", "d", "e", "new"] { trials.place(group, "home") }
  for item in 0..20 {
    trials.add("new", item, if item == 0 { 1 } else { 0 })
  }

  expect trials.summary("new", 0) is some(lucky) and lucky.score < 0.002
}

test "among five or more proven groups that are alike, no newcomer's vote moves any score far" {
  set_time_limit(120s)
  var rng = random.new(each(0..150))
  crowd = drawn_crowd(edit rng)
  var shop = Shop.new(crowd.scale)
  (proven, thin) = (rng.between(5, 8), [0, 10, 100][rng.below(3)])
  for n in 0..proven {
    crowd.add_proven(edit rng, edit shop, "{n}", items: rng.between(1, 6))
    crowd.add_thin(edit rng, edit shop, "{n}", thin, most: rng.between(1, 10))
  }

  // The vote is in a proven group, in one that has only tiny samples, or in a group of its own.
  crowd.add_thin(edit rng, edit shop, "thin", rng.below(30), most: rng.between(1, 10))
  for n in 0..proven { shop.place("{n}", "home") }
  for group in ["thin", "new"] { shop.place(group, "home") }
  shop.add(each("0", "thin", "new"), 100, each(crowd.scale.worst, crowd.scale.best))

  expect shop.family_prior("home") is some(home) and crowd.is_near(home.average)
  for row in shop.family_ranking("home") { expect crowd.is_recognized(row.summary) }
}

test "a new group that differs over many trials still stands out" {
  var trials = proven_family()
  add_liked(edit trials, "new", 0, 500, 1000)
  rows = trials.family_ranking("home", by: each(:lower_bound, :score))
  expect rows[0].group == "new" and rows[0].summary.score > 0.45
}
