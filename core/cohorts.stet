// Running sums of a group's votes, which are all that learning needs.
//
// Items with the same number of votes form a cohort. Learning treats a cohort's items alike, so its
// work grows with the number of cohorts, and a long tail of items with a few votes costs nothing.
// The sums are integers, so taking an item out exactly undoes putting it in.

import ./tally { Tally }

pub data Cohort {
  votes_each: Int,
  items: Int = 0,
  points: Int = 0,           // The sum of each item's `points()`.
  points_squared: i128 = 0,  // The sum of the squares of those.
  squares: i128 = 0,         // The sum of each item's `squares()`.
}

// The average of the cohort's votes, in steps above the worst rating.
pub fn Cohort.average(self) -> F64 { F64(@points) / F64(@items * @votes_each) }

// The sum of the squared distances from each vote to its own item's average. Here and below, the
// subtraction is done in integers, since floats would lose a small difference between large sums.
pub fn Cohort.scatter_within(self) -> F64 {
  F64(@squares * @votes_each - @points_squared) / F64(@votes_each)
}

// The sum of the squared distances from each item's average to the cohort's.
pub fn Cohort.scatter_between(self) -> F64 {
  F64(@points_squared * @items - i128(@points) * @points) / (F64(@items) * F64(@votes_each).powi(2))
}

pub type Cohorts { by_votes: Map<Int, Cohort> }

pub fn Cohorts.new() -> Cohorts { Cohorts { by_votes: Map() } }

pub fn Cohorts.add(edit self, tally: Tally) { @adjust(tally, 1) }

// The tally has to be as it was when it was added.
pub fn Cohorts.remove(edit self, tally: Tally) { @adjust(tally, -1) }

fn Cohorts.adjust(edit self, tally: Tally, sign: Int) {
  if tally.votes == 0 { return }

  points = tally.points()
  edit cohort = @by_votes.get_or_insert(tally.votes, Cohort { votes_each: tally.votes })
  cohort.items += sign
  cohort.points += sign * points
  cohort.points_squared += i128(sign * points) * points
  cohort.squares += sign * tally.squares()
  if cohort.items == 0 { @by_votes.swap_remove(tally.votes) }
}

// The order is fixed so that sums of floats don't depend on the order in which votes arrived.
pub fn Cohorts.in_order(self) -> List<Cohort> {
  var cohorts = @by_votes.values()
  cohorts.sort_by_int(cohort => cohort.votes_each)
  cohorts
}
