// Fits the model that all learning shares.
//
// The model is one-way random effects. Items' true qualities scatter around the group's average,
// and votes scatter around their item's quality. The ratio of the second variance to the first is
// the weight, which is fitted by restricted maximum likelihood (REML). The usual closed formulas
// are cheaper, but one best seller or a long tail of single votes throws them off.

import ./batch { Batch }
import ./search { likeliest }

// An item counts for at most this many degrees of freedom in the estimate of how votes scatter.
// Otherwise a best seller that everyone agrees on would make every other item's votes look
// reliable.
const max_freedom_per_item = 30

pub fn likeliest_weight(batches: [Batch], noise: Noise, surprise_at: fn(F64) -> F64) -> F64 {
  likeliest(weight => misfit(weight, batches, noise) + surprise_at(weight)).weight
}

// The part of a fit that doesn't depend on the weight.
pub data Noise { scatter_within: F64, degrees_of_freedom: F64 }

pub fn noise_in(batches: [Batch]) -> Noise {
  var scatter_within = 0.0
  var degrees_of_freedom = batches.sum(batch => batch.items) - 1
  for batch in batches {
    counted = min(batch.votes_each - 1, max_freedom_per_item)
    scatter_within += batch.stray_variance * F64(batch.items * (counted + 1))
    if counted == 0 { continue }
    scatter_within += batch.scatter_within * F64(counted) / F64(batch.votes_each - 1)
    degrees_of_freedom += batch.items * counted
  }

  Noise { scatter_within, degrees_of_freedom: F64(degrees_of_freedom) }
}

// What a fit compares: a Batch of a group's items, or one of a family's groups. It stands for
// `count` averages that are each worth `votes_behind` votes. Write these methods `inline`, or a
// build that isn't optimized, such as a caller's tests, takes twice as long to learn.
pub trait Averages {
  count(self) -> F64
  votes_behind(self) -> F64

  // Their own average, in steps above the worst rating.
  mean(self) -> F64

  // The sum of their squared distances from `level`.
  scatter_around(self, level: F64) -> F64
}

// The overall average, in steps above the worst rating, and the variance of a vote, as they'd be
// estimated if the weight were known. `evidence` is how many votes that average is worth.
pub data Fit { average: F64, variance: F64, evidence: F64 }

pub fn fit_with<Part: Averages>(weight: F64, parts: [Part], noise: Noise) -> Fit {
  var evidence = 0.0, weighted_sum = 0.0
  for part in parts {
    worth = part.count() * precision(part, weight)
    evidence += worth
    weighted_sum += worth * part.mean()
  }

  average = weighted_sum / evidence
  var scatter = noise.scatter_within
  for part in parts {
    scatter += precision(part, weight) * part.scatter_around(average)
  }

  // A single vote has no degrees of freedom, and no scatter either.
  variance = if noise.degrees_of_freedom == 0.0 { 0.0 } else { scatter / noise.degrees_of_freedom }
  Fit { average, variance, evidence }
}

// How far an item's true quality is expected to be from the group's average, given its votes. It's
// none for one item, or one vote each.
pub fn deviation_in(batches: [Batch], weight: F64, noise: Noise) -> F64? {
  items = F64(batches.sum(batch => batch.items))
  freedom_within = noise.degrees_of_freedom - (items - 1.0)
  if items == 1.0 or freedom_within == 0.0 { return none }

  fit = fit_with(weight, batches, noise)
  var seen = 0.0, unseen = 0.0, trusted = 0.0, by_chance = 0.0
  for batch in batches {
    votes = F64(batch.votes_each)
    trust = (votes / (votes + weight)).powi(2)
    seen += trust * batch.scatter_around(fit.average)
    unseen += F64(batch.items) * fit.variance / (votes + weight)
    trusted += trust * F64(batch.items)
    by_chance += trust * F64(batch.items) * noise.scatter_within / freedom_within / votes
  }

  // A weight can't go below one, so there it may pull items too close. Their averages then say
  // more, less what chance adds to them.
  expected = (seen + unseen) / items
  variance = if weight > 1.0 { expected } else { max(expected, (seen - by_chance) / trusted) }
  variance.sqrt()
}

// The variance of a vote, divided by that of one of these averages around the overall one.
pub inline fn precision<Part: Averages>(part: Part, weight: F64) -> F64 {
  votes = part.votes_behind()
  votes * weight / (votes + weight)
}

// Minus twice the log of how likely this weight is, give or take a constant.
fn misfit(weight: F64, batches: [Batch], noise: Noise) -> F64 {
  fit = fit_with(weight, batches, noise)
  doubt(weight, batches, fit, added_to: noise.degrees_of_freedom * fit.variance.ln())
}

// The part of a misfit that isn't about the variance of a vote: how loosely the weight lets the
// averages scatter. Its terms are added to `added_to` one at a time, as part of one sum.
pub fn doubt(weight: F64, batches: [Batch], fit: Fit, added_to: F64 = 0.0) -> F64 {
  var total = added_to + fit.evidence.ln()
  for batch in batches { total -= F64(batch.items) * precision(batch, weight).ln() }
  total
}
