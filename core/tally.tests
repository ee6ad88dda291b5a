import ./tally_helpers { tally_of }

test "each rating has its own count" {
  var tally = tally_of([2, 0, 7], worst: -1)
  tally.adjust(1, -3)
  expect [-2, -1, 0, 1, 2].map(rating => tally.count(rating)) == [0, 2, 0, 4, 0]
  expect tally.votes == 6 and tally.points() == 8 and tally.squares() == 16
}

test "the sums are exact for the most votes on the widest scale" {
  var tally = Tally.new(Scale { worst: -1000, best: 1000 })
  tally.adjust(1000, max_votes)
  expect tally.points() == 2000 * max_votes
  expect tally.squares() == i128(4_000_000) * max_votes
}
