import ratings { Ratings, Scale, five_stars, max_votes }
import ./shop_helpers { Shop, usual_shop }

test "a family's ranking has the items of all its groups, and is empty without votes" {
  var shop = Ratings<Text, Text>.new(five_stars)
  shop.add("kettles", "Brio", 5)
  shop.add("kettles", "Aria", 5, count: 270)
  shop.add("kettles", "Aria", 4, count: 30)
  shop.add("kitchen", "unrelated", 3)
  for group in ["kettles", "toasters"] { shop.place(group, "kitchen") }
  expect shop.family_ranking("kitchen").map(row => row.item) == ["Aria", "Brio"]
  shop.place("toasters", "garden")
  expect shop.family_ranking(each("garden", "kettles", "unknown")).is_empty()
}

test "ties go to the lesser group and then the lesser item, and a lone review comes last" {
  var shop = Ratings<Text, Text>.new(five_stars)
  for group in ["b", "a"] {
    shop.place(group, "a")
    for item in ["y", "x"] { shop.add(group, item, 4, count: 10) }
  }

  tied = shop.family_ranking("a", by: each(:lower_bound, :score))
  expect tied.map(row => "{row.group} {row.item}") == ["a x", "a y", "b x", "b y"]
  expect tied.all(row => row.summary.score == 4)

  shop.add("c", "lucky", 5)
  shop.add("d", "loved", 5, count: 270)
  shop.add("d", "loved", 4, count: 30)
  for group in ["c", "d"] { shop.place(group, "a") }
  expect shop.family_ranking("a").map(row => row.group) == ["d", "a", "a", "b", "b", "c"]
}

test "equal scores go to more votes, before the keys" {
  var shop = Shop.new(five_stars)
  for (group, votes) in [("a", 2), ("b", 3), ("c", 1)] {
    shop.add(group, 0, 4, votes)
    shop.place(group, "home")
  }

  expect shop.family_ranking("home", by: :score).map(row => row.group) == ["b", "a", "c"]
}

test "by score, a lone review ranks near the family's average, and by default it's last" {
  var shop = usual_shop(20)
  shop.add("urns", 0, 5)
  shop.place("urns", "home")
  expect shop.family_ranking("home", by: :score)[20].group == "urns"
  expect shop.family_ranking("home")[60].group == "urns"
}

test "ten thousand full groups on the widest scale are ranked as one family" {
  set_time_limit(120s)
  var votes = Ratings<Int, Int>.new(Scale { worst: -1000, best: 1000 })
  for group in 0..10_000 {
    votes.place(group, 0)
    votes.add(group, 0, 1000 - group % 2001, max_votes - group)
    votes.add(group, 0, -1000, group)
  }

  rows = votes.family_ranking(0)
  expect rows.size == 10_000 and rows.all(row => row.summary.votes == max_votes)
  expect rows[0].group == 0 and rows[9999].summary.score < -999.999
}
