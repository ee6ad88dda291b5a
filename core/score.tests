import ./tally_helpers { tally_of }

const stars = Scale { worst: 1, best: 5 }

expect average(tally_of([0, 0, 0, 1, 4])) == 4.8
expect average(tally_of([1, 2, 0], worst: -1)) == -0.333333333333

test "the group counts for as many votes as its weight" {
  expect adjusted(own: 5, votes: 1, group: 4, weight: 9, scale: stars) == 4.1
  expect adjusted(own: 5, votes: 91, group: 4, weight: 9, scale: stars) == 4.91
  expect adjusted(own: 1, votes: 1, group: 4, weight: 1.5, scale: stars) == 2.8
}

test "even the heaviest group moves a score no further than chance could explain" {
  expect adjusted(own: 4.9, votes: 400, group: 2, weight: 1_000_000, scale: stars) == 4.7
  expect adjusted(own: 1.1, votes: 400, group: 4, weight: 1_000_000, scale: stars) == 1.3
}

test "a small sample keeps only what ten lucky votes can't explain" {
  expect adjusted(own: 5, votes: 10, group: 1, weight: 999_990, scale: stars) == 1.00004
  expect adjusted(own: 5, votes: 20, group: 1, weight: 1_000_000, scale: stars) == 3
  expect adjusted(own: 5, votes: 100, group: 1, weight: 1_000_000, scale: stars) == 4.6
}

test "a good group doesn't hide a small sample's bad votes" {
  expect adjusted(own: 1, votes: 4, group: 5, weight: 1_000_000, scale: stars) == 3
}
