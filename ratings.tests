fn star_counts(reviews: Ratings<Text, Text>, item: Str) -> List<Int> {
  [1, 2, 3, 4, 5].map(stars => reviews.count("kettles", item, stars))
}

test "votes are added, changed and withdrawn" {
  var reviews = Ratings<Text, Text>.new(five_stars)
  reviews.add("kettles", "Aria", 5, count: 3)
  reviews.add("kettles", "Aria", 2)
  reviews.add("toasters", "Aria", 1)
  reviews.change("kettles", "Aria", from: 5, to: 4)
  expect star_counts(reviews, "Aria") == [0, 1, 0, 1, 2]
  reviews.withdraw("kettles", "Aria", 2)
  expect star_counts(reviews, "Aria") == [0, 0, 0, 1, 2]
  expect reviews.votes_in("kettles") == 3 and reviews.votes_in("toasters") == 1
}

test "a refused call says why, and changes nothing" {
  var reviews = Ratings<Text, Text>.new(five_stars)
  reviews.add("kettles", "Aria", 5)
  expect reviews.add("kettles", "Aria", 6) fails :off_scale(6)
  expect reviews.add("kettles", "Aria", 5, count: -1) fails :negative_count(-1)
  expect reviews.add("kettles", "Brio", 5, count: max_votes) fails :too_many_votes
  expect reviews.withdraw("kettles", "Aria", 6) fails :off_scale(6)
  expect reviews.withdraw("kettles", "Aria", 4) fails :no_such_vote
  expect reviews.withdraw("kettles", "Aria", 5, count: 2) fails :no_such_vote
  expect reviews.withdraw("kettles", "Aria", 5, count: Int.min_value()) fails :negative_count(_)
  expect reviews.withdraw("toasters", "Aria", 5) fails :no_such_vote
  expect reviews.change("kettles", "Aria", from: 5, to: 0) fails :off_scale(0)
  expect reviews.change("kettles", "Aria", from: 0, to: 5) fails :off_scale(0)
  expect reviews.change("kettles", "Aria", from: 4, to: 4) fails :no_such_vote
  expect star_counts(reviews, "Aria") == [0, 0, 0, 0, 1]
}

test "a count of 0 is accepted, even for an item without votes or in a full group" {
  var reviews = Ratings<Text, Text>.new(five_stars)
  reviews.add("kettles", "Aria", 5)
  reviews.withdraw("kettles", "Brio", 5, count: 0)
  expect reviews.counts() == [Count { group: "kettles", item: "Aria", rating: 5, count: 1 }]

  reviews.add("kettles", "Aria", 5, count: 999_999_999_999_999)
  expect reviews.add("kettles", "Aria", 5, count: 0) succeeds
  expect reviews.add("kettles", "Aria", 5) fails :too_many_votes
}

test "a rating that's off the scale is reported before a negative count" {
  var reviews = Ratings<Text, Text>.new(five_stars)
  reviews.add("kettles", "Aria", 5)
  expect reviews.add("kettles", "Aria", 6, count: -1) fails :off_scale(6)
  expect reviews.withdraw("kettles", "Aria", 6, count: -1) fails :off_scale(6)
}

test "a trial can only pass or fail" {
  var trials = Ratings<Text, Text>.new(pass_fail)
  for outcome in [0, 1] { trials.add("mirrors", "north", outcome) }
  expect trials.add("mirrors", "north", each(-1, 2)) fails :off_scale(_)
  expect trials.summary("mirrors", "north")?.average == 0.5
}

test "each refusal has its own message" {
  expect "{Refusal.off_scale(6)}" == "the rating 6 isn't on the scale"
  expect "{Refusal.negative_count(-1)}" == "a count of votes can't be -1"
  expect "{Refusal.no_such_vote}" == "the item doesn't have that many votes with that rating"
  expect "{Refusal.too_many_votes}" == "a group can't hold more than 1,000,000,000,000,000 votes"
}

test "a vote in a full group can still be changed" {
  var reviews = Ratings<Text, Text>.new(five_stars)
  reviews.add("kettles", "Aria", 5, count: max_votes)
  reviews.change("kettles", "Aria", from: 5, to: 1)
  expect star_counts(reviews, "Aria") == [1, 0, 0, 0, max_votes - 1]
}

// Gives an item these counts of votes, from the worst rating up.
fn Ratings.add_counts(edit self, group: Group, item: Item, counts: [Int]) {
  for steps, count in counts { @add(group, item, @scale.worst + steps, count) }
}

test "the saved counts are those that aren't 0, each once" {
  var reviews = Ratings<Text, Text>.new(five_stars)
  expect reviews.counts().is_empty()
  reviews.add_counts("kettles", "Aria", [2, 0, 1, 0, 7])
  reviews.add_counts("kettles", "Brio", [0, 1, 0, 0, 0])
  reviews.add("toasters", "Aria", 5, count: max_votes)
  reviews.withdraw("kettles", "Aria", 3)
  reviews.withdraw("kettles", "Brio", 2)
  expect reviews.counts().sorted_by(row => row.count) == [
    Count { group: "kettles", item: "Aria", rating: 1, count: 2 },
    Count { group: "kettles", item: "Aria", rating: 5, count: 7 },
    Count { group: "toasters", item: "Aria", rating: 5, count: max_votes },
  ]
}

test "there are no scores without votes" {
  var reviews = Ratings<Text, Text>.new(five_stars)
  reviews.add("kettles", "Aria", 5, count: 0)
  expect reviews.summary("kettles", "Aria") is none and reviews.prior("kettles") is none
  reviews.add("kettles", "Aria", 5)
  expect reviews.summary("kettles", "Aria")?.score == 5
  expect reviews.summary("kettles", "Brio") is none
  reviews.withdraw("kettles", "Aria", 5)
  expect reviews.summary("kettles", "Aria") is none and reviews.prior("kettles") is none
}

test "each group learns its own pull" {
  var trials = Ratings<Text, Int>.new(pass_fail)
  for item in 1..=20 {
    trials.add_counts("alike", item, [50, 50])
    trials.add_counts("varied", item, if item % 2 == 0 { [20, 80] } else { [80, 20] })
  }

  for group in ["alike", "varied"] { trials.add(group, 0, 1, count: 4) }
  expect trials.summary("alike", 0) is some(lucky) and 0.5 < lucky.score < 0.51
  expect trials.summary("varied", 0) is some(good) and 0.8 < good.score < 0.9
  expect trials.summary("alike", 0) is some(found) and found.pull() == 1 - found.score
}

test "a summary and a ranking flag an item as divided right up to each threshold" {
  (counts, is_divided) = each(
    ([5, 0, 0, 0, 5], true),
    ([3, 2, 0, 1, 4], true),
    ([4, 0, 0, 0, 6], false),
    ([30, 0, 0, 0, 70], true),
    ([299, 0, 0, 0, 701], false),
    ([8, 0, 3, 0, 9], true),
    ([400, 0, 151, 0, 449], false),
  )
  var reviews = Ratings<Text, Text>.new(five_stars)
  reviews.add_counts("kettles", "Aria", counts)
  reviews.add_counts("kettles", "mirror image", counts.reversed())
  expect reviews.summary("kettles", "Aria")?.is_divided == is_divided
  expect reviews.ranking("kettles").map(row => row.summary.is_divided) == [is_divided, is_divided]
}

test "with half stars, the camps of a divided item are 1 to 3 and 8 to 10" {
  (low, high, is_divided) = each((3, 8, true), (4, 8, false), (3, 7, false))
  var reviews = Ratings<Text, Text>.new(Scale { worst: 1, best: 10 })
  for halves in [low, high] { reviews.add("kettles", "Aria", halves, count: 5) }
  expect reviews.summary("kettles", "Aria")?.is_divided == is_divided
}

test "a better vote raises a score, but may lower its bound" {
  (fives, score, bound) = each((0, "2.00", "1.86"), (1, "2.15", "1.84"))
  var reviews = Ratings<Text, Text>.new(five_stars)
  reviews.add_counts("kettles", "Aria", [0, 19, 0, 0, fives])
  aria = reviews.summary("kettles", "Aria") else panic("it has votes")
  expect F64(aria.score).to_fixed(2) == score and F64(aria.lower_bound).to_fixed(2) == bound
}

test "one five-star review ranks below hundreds of nearly perfect ones, in any company" {
  var reviews = Ratings<Text, Text>.new(five_stars)
  reviews.add("kettles", "lucky", 5)
  reviews.add_counts("kettles", "loved", [1, 0, 2, 27, 270])
  others = each([0, 0, 0, 0, 0], [0, 0, 0, 0, 900], [900, 0, 0, 0, 0], [3, 5, 9, 20, 13])
  for n in 0..200 { reviews.add_counts("kettles", "other {n}", others) }

  names = reviews.ranking("kettles").map(row => row.item)
  expect names.filter(name => name.starts_with("l")) == ["loved", "lucky"]
}

test "four lucky trials don't top a list of items that are much alike" {
  var trials = Ratings<Text, Text>.new(pass_fail)
  for n in 0..100 {
    trials.add_counts("ads", "usual {n}", [725 - n / 2, 275 + n / 2])
  }

  trials.add_counts("ads", "proven", [600, 400])
  trials.add_counts("ads", "lucky", [0, 4])
  expect trials.ranking("ads", by: each(:lower_bound, :score))[0].item == "proven"
}

test "by score, a newcomer ranks near the group's average" {
  var reviews = Ratings<Text, Text>.new(five_stars)
  reviews.add("kettles", "lucky", 5)
  reviews.add_counts("kettles", "loved", [1, 0, 2, 27, 270])
  reviews.add_counts("kettles", "so-so", [5, 15, 30, 15, 5])
  expect reviews.ranking("kettles").map(row => row.item) == ["loved", "so-so", "lucky"]
  expect reviews.ranking("kettles", by: :score).map(row => row.item) == ["loved", "lucky", "so-so"]
  expect reviews.ranking("toasters").is_empty()
}

test "ties go to more votes, and then to the lesser key" {
  var trials = Ratings<Text, Int>.new(pass_fail)
  for item in [3, 1, 2, 2] { trials.add("mirrors", item, 1) }
  expect trials.ranking("mirrors", by: :score).map(row => row.item) == [2, 1, 3]
}

test "equal lower bounds go to the higher score, before votes or keys" {
  // Items that always fail all have a bound of 0, and fewer failures leave more hope.
  var trials = Ratings<Text, Int>.new(pass_fail)
  for (item, failures) in [(4, 2), (1, 30), (3, 2), (2, 9)] {
    trials.add("mirrors", item, 0, failures)
  }

  trials.add_counts("mirrors", 5, [10, 90])
  rows = trials.ranking("mirrors")
  expect rows[1..].all(row => row.summary.lower_bound == 0)
  expect rows.map(row => row.item) == [5, 3, 4, 2, 1]
}

test "the README's first example prints what it says" {
  var reviews = Ratings<Text, Text>.new(five_stars)
  reviews.add_counts("kettles", "Aria", [0, 0, 0, 30, 270])
  reviews.add("kettles", "Brio", 5)
  expect reviews.ranking("kettles")
      .map(row => "{row.item} {F64(row.summary.lower_bound).to_fixed(2)}")
    == ["Aria 4.85", "Brio 1.16"]
}

test "the README's example of a family prints what it says" {
  var reviews = Ratings<Text, Text>.new(five_stars)
  reviews.add_counts("kettles", "Aria", [0, 0, 0, 30, 270])
  reviews.add("kettles", "Brio", 5)
  reviews.add("urns", "Cosy", 1)
  for group in ["kettles", "urns", "toasters"] { reviews.place(group, "kitchen") }
  expect reviews.family_ranking("kitchen").map(row => "{row.group}: {row.item}")
    == ["kettles: Aria", "kettles: Brio", "urns: Cosy"]
}

test "groups are placed, moved and taken out" {
  var reviews = Ratings<Text, Text>.new(five_stars)
  reviews.take_out("kettles")
  expect reviews.placements().is_empty()
  for group in ["kettles", "toasters", "kettles", "urns"] { reviews.place(group, "kitchen") }
  reviews.place("toasters", "garden")
  reviews.take_out("urns")
  reviews.take_out("kitchen")
  expect reviews.family_of("toasters") == "garden"
  expect reviews.family_of("urns") is none and reviews.family_of("kitchen") is none
  expect reviews.placements().sorted_by(row => row.group[..]) == [
    Placement { group: "kettles", family: "kitchen" },
    Placement { group: "toasters", family: "garden" },
  ]
}

test "placing changes no count, and a group stays placed without votes" {
  var reviews = Ratings<Text, Text>.new(five_stars)
  reviews.add("kettles", "Aria", 5)
  reviews.place("kettles", "kitchen")
  expect star_counts(reviews, "Aria") == [0, 0, 0, 0, 1]
  reviews.withdraw("kettles", "Aria", 5)
  expect reviews.family_of("kettles") == "kitchen"
}
