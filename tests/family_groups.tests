// What being in a family does to a group's results.

import ratings { Ratings, five_stars, pass_fail }
import ./shop_helpers { Shop, add_usual_items, usual_shop }

test "the only group with votes is as it would be alone, and an empty one starts from it" {
  var shop = Shop.new(five_stars)
  (aria, brio) = (0, 1)
  shop.add("kettles", aria, 5, count: 270)
  shop.add("kettles", aria, 4, count: 30)
  shop.add("kettles", brio, 5)
  alone = copy shop
  for group in ["kettles", "toasters"] { shop.place(group, "kitchen") }

  for item in [aria, brio] {
    expect shop.summary("kettles", item) == alone.summary("kettles", item)
  }

  expect shop.ranking("kettles").map(row => F64(row.summary.lower_bound).to_fixed(2))
    == ["4.85", "1.16"]
  kettles = alone.prior("kettles") else panic("it has votes")
  expect shop.prior("kettles") == kettles and F64(kettles.average).to_fixed(3) == "4.907"
  expect shop.family_prior("kitchen")?.average == kettles.average
  expect shop.prior("toasters")?.average == kettles.average
  expect shop.ranking("toasters").is_empty() and shop.summary("toasters", aria) is none

  shop.place("toasters", "garden")
  expect shop.prior("toasters") is none and shop.family_prior("garden") is none
  expect shop.placements().size == 2
}

test "a lone review in a group of its own is pulled toward the family" {
  var shop = usual_shop(20)
  shop.add("urns", 0, 5)
  expect shop.summary("urns", 0)?.score == 5

  shop.place("urns", "home")
  urn = shop.summary("urns", 0) else panic("it has a vote")
  expect 4 < urn.score < 4.3 and F64(urn.lower_bound).to_fixed(2) == "1.16"
  expect shop.prior("urns") is some(urns) and urns.weight > 10 and urns.average == urn.group_average

  shop.change("urns", 0, from: 5, to: 1)
  expect shop.summary("urns", 0) is some(poor) and 3.5 < poor.score < 4
  shop.take_out("urns")
  expect shop.summary("urns", 0)?.score == 1
}

test "a group that's shown to be different keeps its average, however alike the others are" {
  var shop = usual_shop(each(20, 2000))
  add_usual_items(edit shop, "fans", items: 30, lower_by: 2)
  shop.place("fans", "home")
  expect shop.prior("fans") is some(fans) and 2 <= fans.average <= 2.15
}

test "a group that's shown to be different keeps its average, even if the gap is tiny" {
  var clicks = Shop.new(pass_fail)
  for page in 0..500 {
    for ad in 0..3 {
      clicks.add("page {page}", ad, 0, count: 1_000_000)
      clicks.add("page {page}", ad, 1, count: if page == 0 { 1500 } else { 1000 })
    }

    clicks.place("page {page}", "site")
  }

  expect clicks.prior("page 0") is some(page) and 0.00147 < page.average < 0.0015
}

test "a group's weight is the family's where its votes can't tell, and its own where they can" {
  var shop = usual_shop(50)
  shop.add("one item", 0, 2, count: 40)
  shop.add("one item", 0, 5, count: 40)
  for item in 0..20 {
    shop.add("one vote each", item, 1 + item % 5)
    shop.add("all alike", item, 4, count: 3)
    shop.add("varied", item, 1 + item % 2 * 3, count: 50)
    shop.add("varied", item, 2 + item % 2 * 3, count: 50)
  }

  cannot_tell: List<Text> = ["one item", "one vote each", "all alike", "empty"]
  for group in cannot_tell + ["varied"] { shop.place(group, "home") }
  home = shop.family_prior("home") else panic("it has votes")
  expect home.item_weight != 10 and shop.prior("varied")?.weight == 1
  for group in cannot_tell {
    prior = shop.prior(group) else panic("its family has votes")
    expect (F64(prior.weight) / F64(home.item_weight)).is_near(1.0, 0.002)
  }
}

test "a small group whose items plainly differ has its own weight, however alike others' items are" {
  var shop = Shop.new(five_stars)
  for n in 0..500 {
    for item in 0..3 {
      for rating in [3, 5] { shop.add("uniform {n}", item, rating, count: 500_000) }
    }

    shop.place("uniform {n}", "home")
  }

  for item in 0..3 {
    for rating in [1 + item, 3 + item] { shop.add("varied", item, rating, count: 10) }
  }

  alone = shop.prior("varied")?.weight else panic("it has votes")
  shop.place("varied", "home")
  expect shop.family_prior("home") is some(home) and home.item_weight > 10_000
  expect alone < 2
    and shop.prior("varied") is some(varied)
    and F64(varied.weight).is_near(F64(alone), 0.05)
}

type Unordered { name: Text }

test "a family's groups needn't have keys that can be ordered, unless it's ranked" {
  var shop = Ratings<Unordered, Int>.new(five_stars)
  (kettles, urns) = (Unordered { name: "kettles" }, Unordered { name: "urns" })
  shop.add(kettles, 0, 3, count: 100)
  shop.add(urns, 0, 5)
  for group in [kettles, urns] { shop.place(group, kettles) }
  expect shop.ranking(urns)[0].summary.score < 5
}
