// Fits the model that all learning shares.
//
// The model is one-way random effects. Items' true qualities scatter around the group's average,
// and votes scatter around their item's quality. The ratio of the second variance to the first is
// the weight, which is fitted by restricted maximum likelihood (REML). The usual closed formulas
// are cheaper, but one best seller or a long tail of single votes throws them off.

// The part of a fit that doesn't depend on the weight.
pub data Noise { scatter_within: F64, degrees_of_freedom: F64 }

// What a fit compares: a Batch of a group's items, or one of a family's groups. It stands for
// `count` averages that are each worth `votes_behind` votes. Write these methods `inline`, or a
// build that isn't optimized, such as a caller's tests, takes twice as long to learn.
pub trait Averages {
  count(self) -> F64
  votes_behind(self) -> F64

  // Their own average, in steps above the worst rating.
  mean(self) -> F64

  // The sum of their squared distances from `level`.
  scatter_around(self, level: F64) -> F64
}

// The overall average, in steps above the worst rating, and the variance of a vote, as they'd be
// estimated if the weight were known. `evidence` is how many votes that average is worth.
pub data Fit { average: F64, variance: F64, evidence: F64 }

pub fn fit_with<Part: Averages>(weight: F64, parts: [Part], noise: Noise) -> Fit {
  var evidence = 0.0, weighted_sum = 0.0
  for part in parts {
    worth = part.count() * precision(part, weight)
    evidence += worth
    weighted_sum += worth * part.mean()
  }

  average = weighted_sum / evidence
  var scatter = noise.scatter_within
  for part in parts {
    scatter += precision(part, weight) * part.scatter_around(average)
  }

  // A single vote has no degrees of freedom, and no scatter either.
  variance = if noise.degrees_of_freedom == 0.0 { 0.0 } else { scatter / noise.degrees_of_freedom }
  Fit { average, variance, evidence }
}

// The variance of a vote, divided by that of one of these averages around the overall one.
pub inline fn precision<Part: Averages>(part: Part, weight: F64) -> F64 {
  votes = part.votes_behind()
  votes * weight / (votes + weight)
}
