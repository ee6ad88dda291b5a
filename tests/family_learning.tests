import ratings { Ratings, Scale, five_stars }
import ./shop_helpers { Shop, add_usual_items, drawn_family, usual_shop }

test "a family has learned nothing until it has votes" {
  var shop = Shop.new(five_stars)
  shop.place("kettles", "home")
  shop.add("home", 0, 1)
  expect shop.family_prior("home") is none and shop.family_prior("kettles") is none
  shop.add("kettles", 0, 5)
  expect shop.family_prior("home")?.average == 5
  shop.withdraw("kettles", 0, 5)
  expect shop.family_prior("home") is none
}

test "a family learns how much its simulated groups and their items differ" {
  range = each(0.1, 0.3, 0.7)
  (trials, _) = drawn_family(each(1, 2), group_size: 10, lowest: 0.15, highest: 0.15 + range)
  family = trials.family_prior(0) else panic("it has votes")
  item_deviation = family.vote_deviation / F64(family.item_weight).sqrt()
  expect F64(family.average).is_near(0.15 + range / 2.0, 0.03)
  expect (family.group_deviation / (range / 12.0.sqrt())).is_near(1.0, 0.25)
  expect (item_deviation / (0.2 / 12.0.sqrt())).is_near(1.0, 0.25)
}

test "groups may differ by more than votes do" {
  var votes = Ratings<Int, Int>.new(Scale { worst: -1000, best: 1000 })
  noise = each(0, 5)
  for group in 0..10 {
    level = if group % 2 == 0 { -300 } else { 300 }
    for item in 0..3 {
      for rating in [level - noise, level + noise] { votes.add(group, item, rating, count: 50) }
    }

    votes.place(group, 0)
  }

  family = votes.family_prior(0) else panic("it has votes")
  expect family.group_deviation.is_near(300.0, 0.1) and family.weight == 1
  expect family.item_weight > 100
}

test "a huge group doesn't decide the family's average" {
  var shop = usual_shop(20)
  add_usual_items(edit shop, "fans", items: each(30, 3000), lower_by: 2, times: each(1, 1_000_000))
  shop.place("fans", "home")
  expect shop.family_prior("home") is some(home) and 3.8 < home.average < 4
}

test "a huge group doesn't decide how much its family's votes and items scatter" {
  var shop = usual_shop(100)
  for item in 0..10_000 { shop.add("staples", item, 4, count: 100) }
  shop.place("staples", "home")
  home = shop.family_prior("home") else panic("it has votes")
  expect home.vote_deviation.is_near(1.0, 0.1) and 30 < home.item_weight < 100
}

test "where every vote agrees, the family has that rating and the default weights" {
  var shop = Shop.new(five_stars)
  for n in 1..=each(1, 7) {
    shop.add("group {n}", 0, 4, count: n)
    shop.place("group {n}", "home")
  }

  home = shop.family_prior("home") else panic("it has votes")
  expect home.average == 4 and home.weight == 10 and home.item_weight == 10
  expect home.group_deviation < 1e-12
}
