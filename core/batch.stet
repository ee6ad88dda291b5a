// A cohort as learning reads it. A search reads each one many times, so it's put in floats once.

import ./cohorts { Cohort }
import ./fit { Averages }

// The items that have the same number of votes.
pub data Batch {
  votes_each: Int,
  items: Int,
  // These three are as in a Cohort.
  average: F64,
  scatter_within: F64,
  scatter_between: F64,
  // What tempering cut from tiny samples, spread over all votes. It's noise at any weight.
  stray_variance: F64 = 0.0,
}

pub fn batches_of(cohorts: [Cohort]) -> List<Batch> {
  cohorts.map(cohort => Batch {
    votes_each: cohort.votes_each,
    items: cohort.items,
    average: cohort.average(),
    scatter_within: cohort.scatter_within(),
    scatter_between: cohort.scatter_between(),
  })
}

pub fn Batch.votes(self) -> Int { @items * @votes_each }

pub Batch is Averages {
  inline fn count(self) -> F64 { F64(@items) }
  inline fn votes_behind(self) -> F64 { F64(@votes_each) }
  inline fn mean(self) -> F64 { @average }

  inline fn scatter_around(self, level: F64) -> F64 {
    @scatter_between + F64(@items) * (@average - level).powi(2)
  }
}
