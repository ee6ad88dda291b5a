// One item's votes, as a count for each level of the scale.

import ./scale { Rating, Scale }

// The most votes that a group can hold, and so the most that one item can.
pub const max_votes = 1_000_000_000_000_000

pub type Votes = Int where 0 <= it <= max_votes

// `counts` runs from the worst rating to the best.
pub type Tally { pub readonly scale: Scale, counts: List<Votes>, pub readonly votes: Votes }
  where counts.size == scale.span() + 1
  claim @votes == @counts.sum()

pub fn Tally.new(scale: Scale) -> Tally {
  claim result.scale == scale and result.votes == 0
  claim every rating: Int { result.count(rating) == 0 }

  Tally { scale, counts: List.filled(scale.span() + 1, 0), votes: 0 }
}

// How many votes gave this rating.
pub fn Tally.count(self, rating: Int) -> Votes {
  claim result <= @votes

  if @scale.has(rating) { @counts[rating - @scale.worst] } else { 0 }
}

// How many votes gave a rating from `low` to `high`, inclusive.
pub fn Tally.count_between(self, low: Int, high: Int) -> Votes {
  require @scale.worst <= low <= high <= @scale.best

  claim result == @votes_between(low, high) by { votes_match_counts(self, low, high) }

  @counts[low - @scale.worst..=high - @scale.worst].sum()
}

// Adds votes for a rating, or takes them away if `change` is negative.
pub fn Tally.adjust(edit self, rating: Int, change: Int) {
  require @scale.has(rating), -@count(rating) <= change <= max_votes - @votes

  claim @scale == old @scale and @votes == old @votes + change
  claim every other: Int {
    @count(other) == (old self).count(other) + if other == rating { change } else { 0 }
  }

  @counts[rating - @scale.worst] += change
  @votes += change
}

// The sum of the votes, where each is measured in steps above the worst rating.
pub fn Tally.points(self) -> Int {
  claim result == @exact_points()
  claim 0 <= result <= @scale.span() * @votes

  var points = 0
  for steps, count in @counts {
    invariant 0 <= points <= @scale.span() * @counts[..steps].sum()

    points += steps * count
  }

  points
}

// The sum of the squares of the votes, measured as in `points`.
pub fn Tally.squares(self) -> i128 {
  claim result == @exact_squares()

  var squares: i128 = 0
  for steps, count in @counts { squares += i128(steps * steps) * count }

  squares
}

// The mean squared distance from a vote to the average.
pub fn Tally.variance(self) -> F64 {
  require @votes > 0

  points = @points()
  F64(@squares() * @votes - i128(points) * points) / F64(@votes).powi(2)
}

pub spec fn Tally.exact_points(self) -> Int {
  range_list(0, @counts.size).sum(steps => steps * @counts[steps])
}

pub spec fn Tally.exact_squares(self) -> Int {
  range_list(0, @counts.size).sum(steps => steps * steps * @counts[steps])
}

// This and `sum_of_ratings` are stated by `count` alone, which is all that users see of a tally.
pub spec fn Tally.votes_between(self, low: Rating, high: Rating) -> Int {
  range_list(low, high + 1).sum(rating => @count(rating))
}

// The total of the ratings that the votes give, leaving out those above `high`.
pub spec fn Tally.sum_of_ratings(self, high: Rating) -> Int {
  range_list(@scale.worst, high + 1).sum(rating => rating * @count(rating))
}

pub proof fn totals_match_counts(tally: Tally) {
  claim tally.votes_between(tally.scale.worst, tally.scale.best) == tally.votes
  claim tally.sum_of_ratings(tally.scale.best)
    == tally.exact_points() + tally.scale.worst * tally.votes

  votes_match_counts(tally, tally.scale.worst, tally.scale.best)
  points_match_counts(tally, tally.scale.best)
}

proof fn votes_match_counts(tally: Tally, low: Rating, high: Rating) {
  require tally.scale.worst <= low <= high <= tally.scale.best

  claim tally.votes_between(low, high)
    == tally.counts[low - tally.scale.worst..=high - tally.scale.worst].sum()
  decreases high - low

  if low < high { votes_match_counts(tally, low, high - 1) }
}

proof fn points_match_counts(tally: Tally, high: Rating) {
  require tally.scale.has(high)

  spec levels = high - tally.scale.worst + 1

  claim tally.sum_of_ratings(high)
    == range_list(0, levels).sum(steps => steps * tally.counts[steps])
      + tally.scale.worst * tally.counts[..levels].sum()

  decreases high - tally.scale.worst

  if high > tally.scale.worst { points_match_counts(tally, high - 1) }
}

// A tally holds nothing but its counts.
pub proof fn same_counts_same_tally(a: Tally, b: Tally) {
  require a.scale == b.scale, every rating: Int { a.count(rating) == b.count(rating) }

  claim identical(a, b)
}
