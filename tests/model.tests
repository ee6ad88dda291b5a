// Compares what's learned and reported with the plain formulas, worked item by item in floats.

import random
import ratings { Ratings, Scale, five_stars, pass_fail }
import ./model_helpers { Sample, temper_alone }

data Fit { average: F64, variance: F64, evidence: F64, misfit: F64 }

test "a group's weight is the likeliest one, and the rest follows from it" {
  (all, samples) = drawn_group(seed: each(0..150))
  prior = all.prior(0) else panic("the group has votes")
  weight = F64(prior.weight)
  rivals = List.filled_by(16, power => 10.0.powi(power)) + [weight / 1.004, weight * 1.004]
  tempered = temper_alone(samples, all.scale.span())
  for rival in rivals.filter(other => other >= 1.0) {
    expect fitted(tempered, weight).misfit <= fitted(tempered, rival).misfit
  }

  // The weight is reported to three places, so the true fit is between these.
  (low, high) = (fitted(samples, weight - 0.0005), fitted(samples, weight + 0.0005))
  expect is_between(F64(prior.average), low.average, high.average)
  expect is_between(prior.vote_deviation.powi(2), low.variance, high.variance)
  expect is_between(prior.evidence.ln(), low.evidence.ln(), high.evidence.ln())
}

test "no weight is likelier, even where two kinds of item call for different ones" {
  var rng = random.new(each(0..12)), all = Ratings<Int, Int>.new(pass_fail)
  var samples = List<Sample>()
  (varied, few, many) = (rng.between(40, 120), rng.between(6, 30), 10.pow(rng.between(4, 9)))
  rivals = List.filled_by(100, eighths => 10.0.pow(F64(eighths) / 8.0))

  // Items that differ come first. Then best sellers that are alike arrive, until they prevail.
  for item in 0..varied + 40 {
    votes = if item < varied { few } else { many }
    passed = if item < varied { rng.between(few / 8, few - few / 8) } else { many / 2 }
    all.add(0, item, 1, passed)
    all.add(0, item, 0, votes - passed)
    samples.push(sample_of(all, item))
    if item < varied { continue }

    prior = all.prior(0) else panic("the group has votes")
    tempered = temper_alone(samples, span: 1)
    misfit = fitted(tempered, F64(prior.weight)).misfit

    // The weight is only found to about 0.1%, so a rival that's next to it may be a hair better.
    for rival in rivals { expect misfit <= fitted(tempered, rival).misfit + 0.001 }
  }
}

test "each score and lower bound is as README.md and NOTES.md describe it" {
  (all, samples) = drawn_group(seed: each(0..150))
  prior = all.prior(0) else panic("the group has votes")
  (weight, worst) = (F64(prior.weight), F64(all.scale.worst))
  for row in all.ranking(0) {
    own = samples[row.item]
    reach = F64(all.scale.span()) / own.votes.sqrt().floor()
    luck = max(reach, 10.0 * F64(all.scale.span()) / own.votes)
    pulled = (own.votes * own.average + weight * F64(prior.average)) / (own.votes + weight)
    score = pulled.clamp(own.average - luck, own.average + reach)
    expect F64(row.summary.score).is_near(score, 1e-9)
    expect F64(row.summary.pull()).is_near((score - own.average).abs(), 1e-9)

    variance = (own.scatter + weight * prior.vote_deviation.powi(2)) / (own.votes + weight)
    doubt = 1.0 / (own.votes + weight) + (weight / (own.votes + weight)).powi(2) / prior.evidence
    likely = min(score - 1.6448536 * (variance * doubt).sqrt(), own_limit(own, worst))
    after_bad_luck = (own.votes * own.average + 3.0 * worst) / (own.votes + 3.0)
    bound = min(max(max(likely, own.average - luck), worst), after_bad_luck)
    expect F64(row.summary.lower_bound).is_near(bound, 1e-6)
  }
}

fn is_between(x: F64, a: F64, b: F64) -> Bool { min(a, b) - 1e-9 <= x <= max(a, b) + 1e-9 }

// Restricted maximum likelihood for one-way random effects, with a weak guess that the weight
// is 10.
fn fitted(samples: [Sample], weight: F64) -> Fit {
  var evidence = 0.0, total = 0.0, log_determinant = 0.0
  for sample in samples {
    spread = 1.0 / sample.votes + 1.0 / weight
    evidence += 1.0 / spread
    total += sample.average / spread
    log_determinant += spread.ln()
  }

  average = total / evidence
  var scatter = 0.0, freedom = -1.0
  for sample in samples {
    counted = min(sample.votes - 1.0, 30.0)
    if counted > 0.0 { scatter += counted * sample.scatter / (sample.votes - 1.0) }
    scatter += (sample.average - average).powi(2) / (1.0 / sample.votes + 1.0 / weight)
    scatter += (counted + 1.0) * sample.strays
    freedom += counted + 1.0
  }

  variance = scatter / freedom
  guess = (weight / 10.0).ln().powi(2) / 4.0
  Fit {
    average,
    variance,
    evidence,
    misfit: freedom * variance.ln() + log_determinant + evidence.ln() + guess,
  }
}

// Searches for the quality at which Paulson's statistic for these votes is 1.645.
fn own_limit(sample: Sample, worst: F64) -> F64 {
  mean = sample.average - worst
  if mean == 0.0 { return worst }

  prize = mean + sample.scatter / sample.votes / mean
  wins = sample.votes * mean / prize
  losses = sample.votes - wins + 1.0
  var low = 0.0, high = 1.0
  for _ in 0..50 {
    rate = (low + high) / 2.0
    root = (rate / (1.0 - rate) * losses / wins).cbrt()
    gap = 1.0 - 1.0 / (9.0 * wins) - root * (1.0 - 1.0 / (9.0 * losses))
    deviation = (1.0 / (9.0 * wins) + root * root / (9.0 * losses)).sqrt()
    if gap > 1.6448536 * deviation { low = rate } else { high = rate }
  }

  worst + low * prize
}

// Up to 40 items, with from 1 to a million votes each. They're alike in some groups and not in
// others.
fn drawn_group(seed: Int) -> (Ratings<Int, Int>, List<Sample>) {
  scale = [pass_fail, five_stars, Scale { worst: -3, best: 7 }][seed % 3]
  var rng = random.new(seed), all = Ratings<Int, Int>.new(scale)
  (items, fewest, variety) = (rng.between(1, 30), rng.below(3) * 8, 0.1.powi(rng.below(4)))
  for item in 0..items {
    votes = rng.between(1, 1 << rng.between(fewest, 20))
    liked = (F64(votes) * (0.5 + variety * (rng.float() - 0.5))).to_int() else panic("it's small")
    all.add(0, item, scale.best, liked)
    all.add(0, item, if rng.chance(variety) { scale.best - 1 } else { scale.worst }, votes - liked)
  }

  // Tiny samples at an end of the scale, which may be too few or too many to put down to luck.
  strays = rng.below(3) * rng.below(6)
  for item in items..items + strays {
    all.add(0, item, if rng.chance(0.8) { scale.best } else { scale.worst }, rng.between(1, 11))
  }

  // Groups in which every vote agrees have no likeliest weight, and core/lone_group.tests covers
  // them.
  for rating in [scale.worst, scale.best] { all.add(0, 0, rating) }
  samples = List.filled_by(items + strays, item => sample_of(all, item))
  (all, samples)
}

fn sample_of(all: Ratings<Int, Int>, item: Int) -> Sample {
  rows = all.counts().filter(row => row.item == item)
  votes = F64(rows.sum(row => row.count))
  average = F64(rows.sum(row => row.count * row.rating)) / votes
  var scatter = 0.0
  for row in rows {
    scatter += F64(row.count) * (F64(row.rating) - average).powi(2)
  }

  Sample { votes, average, scatter }
}
