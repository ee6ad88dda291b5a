// Running sums of a group's votes, which are all that learning needs.
//
// Items with the same number of votes form a cohort. Learning treats a cohort's items alike, so its
// work grows with the number of cohorts, and a long tail of items with a few votes costs nothing.
// The sums are integers, so taking an item out exactly undoes putting it in.

import ./score { rounds_below }
import ./tally { Tally, Votes, max_votes }

pub data Cohort {
  votes_each: Int,
  items: Int = 0,
  points: Int = 0,           // The sum of each item's `points()`.
  points_squared: i128 = 0,  // The sum of the squares of those.
  squares: i128 = 0,         // The sum of each item's `squares()`.
}

// This lets a family put its groups in an order that depends on their votes alone.
pub Cohort is Ordered

pub fn Cohort.votes(self) -> Int { @items * @votes_each }

// The average of the cohort's votes, in steps above the worst rating.
pub fn Cohort.average(self) -> F64 { F64(@points) / F64(@votes()) }

// The sum of the squared distances from each vote to its own item's average. Here and below, the
// subtraction is done in integers, since floats would lose a small difference between large sums.
pub fn Cohort.scatter_within(self) -> F64 {
  F64(@squares * @votes_each - @points_squared) / F64(@votes_each)
}

// The sum of the squared distances from each item's average to the cohort's.
pub fn Cohort.scatter_between(self) -> F64 {
  F64(@points_squared * @items - i128(@points) * @points) / (F64(@items) * F64(@votes_each).powi(2))
}

// Whether the cohort's average, as a Score, is less than this many units above the worst rating.
pub spec fn Cohort.is_below(self, units: Int) -> Bool {
  rounds_below(@points, @items * @votes_each, units)
}

pub spec fn Cohort.reaches(self, units: Int) -> Bool {
  @items * @votes_each > 0 and not @is_below(units)
}

// Whether every vote gave the same rating. Every weight fits such a group perfectly.
pub fn is_unanimous(cohorts: [Cohort]) -> Bool {
  votes = cohorts.sum(cohort => cohort.votes())
  level = cohorts.sum(cohort => cohort.points) / votes
  cohorts.all(cohort => {
    cohort.points == level * cohort.votes() and cohort.squares == i128(level) * cohort.points
  })
}

pub type Cohorts { by_votes: Map<Int, Cohort> }
  claim every votes, cohort in @by_votes {
    0 < votes <= max_votes and cohort.votes_each == votes and cohort != Cohort { votes_each: votes }
  }

pub fn Cohorts.new() -> Cohorts { Cohorts { by_votes: Map() } }

// Adds an item to its cohort if `sign` is 1, and takes it out again if it's -1.
pub fn Cohorts.adjust(edit self, tally: Tally, sign: Int) {
  require sign == 1 or sign == -1

  claim every votes: Votes, sum: Sum {
    @total(votes, sum) == (old self).total(votes, sum) + sign * term(tally, votes, sum)
  }

  if tally.votes == 0 { return }

  points = tally.points()
  empty = Cohort { votes_each: tally.votes }
  edit cohort = @by_votes.get_or_insert(tally.votes, empty)
  cohort.items += sign
  cohort.points += sign * points
  cohort.points_squared += i128(sign * points) * points
  cohort.squares += sign * tally.squares()
  if cohort == empty { @by_votes.swap_remove(tally.votes) }
}

// The order is fixed so that sums of floats don't depend on the order in which votes arrived.
pub fn Cohorts.in_order(self) -> List<Cohort> {
  claim result.strictly_sorted((a, b) => a.votes_each < b.votes_each)
  claim every cohort in result { @by_votes.get(cohort.votes_each) == cohort }
  claim every _, cohort in @by_votes { result.has(cohort) }
  claim every cohort in result {
    0 < cohort.votes_each <= max_votes
      and cohort.items == @total(cohort.votes_each, :items)
      and cohort.points == @total(cohort.votes_each, :points)
  }

  var cohorts = @by_votes.values()
  cohorts.sort_by_int(cohort => cohort.votes_each)
  cohorts
}

// Names one of a cohort's sums, so that one claim can cover them all.
pub type Sum = items | points | points_squared | squares

// That sum, for the items that have this many votes.
pub spec fn Cohorts.total(self, votes: Votes, sum: Sum) -> Int {
  opaque

  cohort = @by_votes.get(votes) else return 0
  match sum {
    :items => cohort.items
    :points => cohort.points
    :points_squared => cohort.points_squared
    :squares => cohort.squares
  }
}

// What one item should contribute to `total(votes, sum)`.
pub spec fn term(tally: Tally, votes: Votes, sum: Sum) -> Int {
  opaque

  if tally.votes != votes or votes == 0 { return 0 }
  match sum {
    :items => 1
    :points => tally.exact_points()
    :points_squared => tally.exact_points() * tally.exact_points()
    :squares => tally.exact_squares()
  }
}

// What learning reads is settled by the totals, whatever order the cohorts were formed in.
pub proof fn same_totals_same_cohorts(a: Cohorts, b: Cohorts) {
  require every votes: Votes, sum: Sum { a.total(votes, sum) == b.total(votes, sum) }

  claim identical(a.in_order(), b.in_order())

  prove every votes: Votes { a.by_votes.get(votes) == b.by_votes.get(votes) }

  same_members_sorted(a.in_order(), b.in_order(), (x, y) => x.votes_each < y.votes_each)
}

// Groups' cohorts can always be put in order, and they only tie if they're the same.
pub proof fn groups_can_be_sorted(groups: [List<Cohort>]) {
  claim is_strict_weak_order(groups, (a, b) => a < b)
  claim every a in groups {
    every b in groups { a < b or b < a or identical(a, b) }
  }
}
