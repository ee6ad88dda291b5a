// Learns a group's average, and how much its items really differ.
//
// The model is one-way random effects. Items' true qualities scatter around the group's average,
// and votes scatter around their item's quality. The ratio of the second variance to the first is
// the weight, which is fitted by restricted maximum likelihood (REML). The usual closed formulas
// are cheaper, but one best seller or a long tail of single votes throws them off.

import ./batch { Batch, batches_of }
import ./cohorts { Cohort }
import ./scale { Scale }
import ./score { Score, Weight, is_on_scale, max_weight, mean, one_vote, step }
import ./search { likeliest }
import ./tempering { tempered }

// The weight that's assumed where the votes can't tell, as in a group of one item. It's a weak
// guess, which is taken to be off by a factor of e² either way.
pub const default_weight = 10.0
const log_weight_deviation = 2.0

// An item counts for at most this many degrees of freedom in the estimate of how votes scatter.
// Otherwise a best seller that everyone agrees on would make every other item's votes look
// reliable.
const max_freedom_per_item = 30

// What a group's votes say about an item before its own are looked at.
pub data Prior {
  // The average of the items' averages. Each counts by votes / (votes + weight), so well-known
  // items count about equally, and a best seller doesn't set the standard alone.
  average: Score,
  // How many votes `average` counts for in an item's score. It's high when the items are alike.
  weight: Weight,
  // The standard deviation of votes around their item's true quality.
  vote_deviation: F64,
  // How many votes for one item would pin its quality down as well as `average` is pinned down.
  evidence: F64,
  // What `item_deviation` returns, if votes have shown it.
  seen_deviation: F64? = none,
}

// The standard deviation of the items' true qualities, which is how much they really differ. Where
// votes can't show it, it's the guess that the weight stands for.
pub fn Prior.item_deviation(self) -> F64 {
  @seen_deviation else (@vote_deviation / F64(@weight).sqrt())
}

pub fn learn(cohorts: [Cohort], scale: Scale) -> Prior {
  require not cohorts.is_empty()

  spec above_worst = result.average.units - scale.worst * step

  claim is_on_scale(result.average, scale)
  claim any cohort in cohorts { cohort.is_below(above_worst + 1) }
  claim any cohort in cohorts { cohort.reaches(above_worst) }

  batches = batches_of(cohorts)
  calm = tempered(batches, scale)
  calm_noise = noise_in(calm)
  weight = if is_unanimous(cohorts) {
    default_weight
  } else {
    likeliest_weight(calm, calm_noise, surprise)
  }

  fit = fit_with(weight, batches, noise_in(batches))

  // Both are in range already, but for the rounding of floats. That could otherwise put the average
  // of a group whose items all agree beyond every one of them.
  means = cohorts.map(cohort => mean(cohort.points, cohort.votes(), scale))
  lowest = means.min() else panic("there's a cohort")
  highest = means.max() else panic("there's a cohort")
  Prior {
    average: score_at(fit.average, scale).clamp(lowest, highest),
    weight: weight_of(weight),
    vote_deviation: fit.variance.sqrt(),
    evidence: fit.evidence,
    seen_deviation: deviation_in(calm, weight, calm_noise),
  }
}

// The nearest Score to this many steps above the worst rating.
pub fn score_at(steps: F64, scale: Scale) -> Score {
  units = (steps * F64(step)).round().to_int_clamped(0, scale.span() * step)
  Score.units(scale.worst * step + units)
}

// The nearest Weight to this many votes.
pub fn weight_of(votes: F64) -> Weight {
  Weight.units((votes * F64(one_vote)).round().to_int_clamped(one_vote, max_weight * one_vote))
}

pub fn likeliest_weight(batches: [Batch], noise: Noise, surprise_at: fn(F64) -> F64) -> F64 {
  likeliest(weight => misfit(weight, batches, noise) + surprise_at(weight)).weight
}

// A weight's misfit before any votes are seen.
pub fn surprise(weight: F64) -> F64 {
  ((weight / default_weight).ln() / log_weight_deviation).powi(2)
}

// Whether every vote gave the same rating. Every weight fits such a group perfectly.
pub fn is_unanimous(cohorts: [Cohort]) -> Bool {
  votes = cohorts.sum(cohort => cohort.votes())
  level = cohorts.sum(cohort => cohort.points) / votes
  cohorts.all(cohort => {
    cohort.points == level * cohort.votes() and cohort.squares == i128(level) * cohort.points
  })
}

// The part of a fit that doesn't depend on the weight.
pub data Noise { scatter_within: F64, degrees_of_freedom: F64 }

pub fn noise_in(batches: [Batch]) -> Noise {
  var scatter_within = 0.0
  var degrees_of_freedom = batches.sum(batch => batch.items) - 1
  for batch in batches {
    counted = min(batch.votes_each - 1, max_freedom_per_item)
    scatter_within += batch.stray_variance * F64(batch.items * (counted + 1))
    if counted == 0 { continue }
    scatter_within += batch.scatter_within * F64(counted) / F64(batch.votes_each - 1)
    degrees_of_freedom += batch.items * counted
  }

  Noise { scatter_within, degrees_of_freedom: F64(degrees_of_freedom) }
}

// The group's average, in steps above the worst rating, and the variance of a vote, as they'd be
// estimated if the weight were known.
pub data Fit { average: F64, variance: F64, evidence: F64 }

pub fn fit_with(weight: F64, batches: [Batch], noise: Noise) -> Fit {
  var evidence = 0.0, weighted_sum = 0.0
  for batch in batches {
    share = F64(batch.items) * precision(batch, weight)
    evidence += share
    weighted_sum += share * batch.average
  }

  average = weighted_sum / evidence
  var scatter = noise.scatter_within
  for batch in batches {
    scatter += precision(batch, weight) * batch.scatter_around(average)
  }

  // A group of one vote has no degrees of freedom, and no scatter either.
  variance = if noise.degrees_of_freedom == 0.0 { 0.0 } else { scatter / noise.degrees_of_freedom }
  Fit { average, variance, evidence }
}

// How far an item's true quality is expected to be from the group's average, given its votes. It's
// none for one item, or one vote each.
pub fn deviation_in(batches: [Batch], weight: F64, noise: Noise) -> F64? {
  items = F64(batches.sum(batch => batch.items))
  freedom_within = noise.degrees_of_freedom - (items - 1.0)
  if items == 1.0 or freedom_within == 0.0 { return none }

  fit = fit_with(weight, batches, noise)
  var seen = 0.0, unseen = 0.0, trusted = 0.0, by_chance = 0.0
  for batch in batches {
    votes = F64(batch.votes_each)
    trust = (votes / (votes + weight)).powi(2)
    seen += trust * batch.scatter_around(fit.average)
    unseen += F64(batch.items) * fit.variance / (votes + weight)
    trusted += trust * F64(batch.items)
    by_chance += trust * F64(batch.items) * noise.scatter_within / freedom_within / votes
  }

  // A weight can't go below one, so there it may pull items too close. Their averages then say
  // more, less what chance adds to them.
  expected = (seen + unseen) / items
  variance = if weight > 1.0 { expected } else { max(expected, (seen - by_chance) / trusted) }
  variance.sqrt()
}

// The variance of a vote, divided by that of an item's average around the group's.
pub fn precision(batch: Batch, weight: F64) -> F64 {
  votes = F64(batch.votes_each)
  votes * weight / (votes + weight)
}

// Minus twice the log of how likely this weight is, give or take a constant.
fn misfit(weight: F64, batches: [Batch], noise: Noise) -> F64 {
  fit = fit_with(weight, batches, noise)
  var total = noise.degrees_of_freedom * fit.variance.ln() + fit.evidence.ln()
  for batch in batches { total -= F64(batch.items) * precision(batch, weight).ln() }
  total
}
