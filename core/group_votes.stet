// A group's votes, as learning reads them.
//
// Learning holds two of these for a group. The `tempered` votes (see tempering.stet) settle how
// much things differ, which is the weights and the deviations. The `real` votes are then fitted at
// those weights, for the average and all the rest.

import ./batch { Batch, batches_of }
import ./cohorts { Cohort }
import ./fit { Fit, Noise, fit_with, precision }
import ./search { likeliest }

// An item counts for at most this many degrees of freedom in the estimate of how votes scatter.
// Otherwise a best seller that everyone agrees on would make every other item's votes look
// reliable.
const max_freedom_per_item = 30

// A group counts for at most this many items in the estimates of how votes and items scatter.
// Otherwise one huge group would decide both for all of the others.
const max_items_per_group = 30

pub type GroupVotes { pub readonly batches: List<Batch>, pub readonly noise: Noise }

pub fn GroupVotes.new(take batches: List<Batch>) -> GroupVotes {
  noise = noise_in(batches)
  GroupVotes { batches, noise }
}

pub fn real_votes(cohorts: [Cohort]) -> GroupVotes { GroupVotes.new(batches_of(cohorts)) }

fn noise_in(batches: [Batch]) -> Noise {
  var scatter_within = 0.0
  var degrees_of_freedom = batches.sum(batch => batch.items) - 1
  for batch in batches {
    counted = min(batch.votes_each - 1, max_freedom_per_item)
    scatter_within += batch.stray_variance * F64(batch.items * (counted + 1))
    if counted == 0 { continue }
    scatter_within += batch.scatter_within * F64(counted) / F64(batch.votes_each - 1)
    degrees_of_freedom += batch.items * counted
  }

  Noise { scatter_within, degrees_of_freedom: F64(degrees_of_freedom) }
}

pub fn GroupVotes.items(self) -> Int { @batches.sum(batch => batch.items) }

pub fn GroupVotes.votes(self) -> Int { @batches.sum(batch => batch.votes()) }

// The degrees of freedom that show how votes scatter within their items.
pub fn GroupVotes.freedom_within(self) -> F64 { @noise.degrees_of_freedom - F64(@items() - 1) }

// How much of the group counts in its family's estimates of how votes and items scatter.
pub fn GroupVotes.influence(self) -> F64 { min(1.0, F64(max_items_per_group) / F64(@items())) }

// Takes the votes to scatter this much within their items, whatever they show.
pub fn GroupVotes.assume_variance(edit self, variance: F64) {
  @noise.scatter_within = @freedom_within() * variance
}

pub fn GroupVotes.fit(self, weight: F64) -> Fit { fit_with(weight, @batches, @noise) }

// `surprise_at` gives a weight's misfit before these votes are seen.
pub fn GroupVotes.likeliest_weight(self, surprise_at: fn(F64) -> F64) -> F64 {
  likeliest(weight => @misfit(weight) + surprise_at(weight)).weight
}

// Minus twice the log of how likely this weight is, give or take a constant.
fn GroupVotes.misfit(self, weight: F64) -> F64 {
  fit = @fit(weight)
  @doubt(weight, fit, added_to: @noise.degrees_of_freedom * fit.variance.ln())
}

// The part of a misfit that isn't about the variance of a vote: how loosely the weight lets the
// averages scatter. Its terms are added to `added_to` one at a time, as part of one sum.
pub fn GroupVotes.doubt(self, weight: F64, fit: Fit, added_to: F64 = 0.0) -> F64 {
  var total = added_to + fit.evidence.ln()
  for batch in @batches { total -= F64(batch.items) * precision(batch, weight).ln() }
  total
}
