fn star_counts(reviews: Ratings<Text, Text>, item: Str) -> List<Int> {
  [1, 2, 3, 4, 5].map(stars => reviews.count("kettles", item, stars))
}

test "votes are added, changed and withdrawn" {
  var reviews = Ratings<Text, Text>.new(five_stars)
  reviews.add("kettles", "Aria", 5, count: 3)
  reviews.add("kettles", "Aria", 2)
  reviews.add("toasters", "Aria", 1)
  reviews.change("kettles", "Aria", from: 5, to: 4)
  expect star_counts(reviews, "Aria") == [0, 1, 0, 1, 2]
  reviews.withdraw("kettles", "Aria", 2)
  expect star_counts(reviews, "Aria") == [0, 0, 0, 1, 2]
  expect reviews.votes_in("kettles") == 3 and reviews.votes_in("toasters") == 1
}

test "a refused call says why, and changes nothing" {
  var reviews = Ratings<Text, Text>.new(five_stars)
  reviews.add("kettles", "Aria", 5)
  expect reviews.add("kettles", "Aria", 6) fails :off_scale(6)
  expect reviews.add("kettles", "Aria", 5, count: -1) fails :negative_count(-1)
  expect reviews.add("kettles", "Brio", 5, count: max_votes) fails :too_many_votes
  expect reviews.withdraw("kettles", "Aria", 4) fails :no_such_vote
  expect reviews.withdraw("kettles", "Aria", 5, count: 2) fails :no_such_vote
  expect reviews.withdraw("kettles", "Aria", 5, count: Int.min_value()) fails :negative_count(_)
  expect reviews.withdraw("toasters", "Aria", 5) fails :no_such_vote
  expect reviews.change("kettles", "Aria", from: 5, to: 0) fails :off_scale(0)
  expect reviews.change("kettles", "Aria", from: 4, to: 4) fails :no_such_vote
  expect star_counts(reviews, "Aria") == [0, 0, 0, 0, 1]
}

test "a vote in a full group can still be changed" {
  var reviews = Ratings<Text, Text>.new(five_stars)
  reviews.add("kettles", "Aria", 5, count: max_votes)
  reviews.change("kettles", "Aria", from: 5, to: 1)
  expect star_counts(reviews, "Aria") == [1, 0, 0, 0, max_votes - 1]
}
