// Compares what a family and its groups learn with the plain formulas, worked item by item.

import random
import ratings { Ratings, Scale, five_stars, pass_fail }
import ./model_helpers { Entry, Sample, temper, temper_alone, total }

// What a Sample is for votes, for some averages that each have their own variance, as a multiple of
// a vote's.
data Blend { average: F64, evidence: F64, scatter: F64, log_determinant: F64 }

data FamilyFit { average: F64, variance: F64, evidence: F64, misfit: F64 }

test "a family's two weights are the likeliest, and the rest follows from them" {
  (alone, placed, groups) = drawn_family_with_samples(seed: each(0..30))
  family = placed.family_prior(0) else panic("it has votes")
  (for_items, for_groups) = (F64(family.item_weight), F64(family.weight))
  tempered = temper_family(groups, placed.scale.span())
  misfit = family_fitted(tempered, for_items, for_groups).misfit
  for a in rivals(for_items) {
    for b in rivals(for_groups) {
      expect misfit <= family_fitted(tempered, a, b).misfit + 0.001
    }
  }

  fit = family_fitted(groups, for_items, for_groups)
  own = List.filled_by(groups.size, group => average_of(alone, group)).sorted()
  expect F64(family.average).is_near(fit.average.clamp(own[0], own[own.size - 1]), 1e-4)
  expect (family.vote_deviation.powi(2) / fit.variance).is_near(1.0, 0.001)
  expect (family.evidence / fit.evidence).is_near(1.0, 0.001)
}

test "a placed group's weight and average are as NOTES.md describes them" {
  (alone, placed, groups) = drawn_family_with_samples(seed: each(0..30))
  family = placed.family_prior(0) else panic("it has votes")
  (usual, usual_variance) = (F64(family.average), family.vote_deviation.powi(2))
  for group, samples in groups {
    prior = placed.prior(group) else panic("it has votes")
    variance = steadied_variance(samples, usual_variance)
    expect prior.vote_deviation.powi(2).is_near(variance, 1e-9)

    (weight, guess) = (F64(prior.weight), F64(family.item_weight))
    tempered = temper_alone(samples, placed.scale.span(), fewest: 1)
    misfit = group_misfit(tempered, usual_variance, weight, guess)
    for rival in rivals(weight) {
      expect misfit <= group_misfit(tempered, usual_variance, rival, guess) + 0.001
    }

    own = blend_items(samples, weight)
    gap = usual - own.average
    widest = max(max(variance, usual_variance), fitted_variance(tempered, usual_variance, weight))
    errors = gap.abs() / (widest / own.evidence).sqrt()
    most = max(16.0 / errors.powi(2), (if gap < 0.0 { 10.0 } else { 1.0 }) / own.evidence)
    closed = min(F64(family.weight) / (F64(family.weight) + own.evidence), most)
    ends = [average_of(alone, group), usual].sorted()
    expect F64(prior.average).is_near((own.average + closed * gap).clamp(ends[0], ends[1]), 1e-4)

    doubt = (1.0 - closed) / own.evidence + closed * closed / family.evidence
    expect (prior.evidence * doubt).is_near(1.0, 0.001)
  }
}

fn average_of(all: Ratings<Int, Int>, group: Int) -> F64 {
  F64(all.prior(group)?.average else panic("it has votes"))
}

fn rivals(weight: F64) -> List<F64> {
  nearby = [weight / 1.02, weight, weight * 1.02].filter(other => other >= 1.0)
  nearby + List.filled_by(8, power => 10.0.powi(power))
}

// Items are tempered within their groups and then across the family, and last, whole groups are.
fn temper_family(groups: [List<Sample>], span: Int) -> List<List<Sample>> {
  var tempered = groups.map(samples => temper_alone(samples, span))
  for is_by_group in [false, true] {
    entries = tempered.flat_map(samples => samples.map(sample => Entry {
      sample,
      size: if is_by_group { total(samples, other => other.votes) } else { sample.votes },
      influence: min(1.0, 30.0 / F64(samples.size)),
    }))

    var rest = temper(entries, span)
    for edit samples in reverse tempered { samples = rest.split_off(rest.size - samples.size) }
  }

  tempered
}

// Restricted maximum likelihood for items within groups, with a weak guess that each weight is 10.
fn family_fitted(groups: [List<Sample>], for_items: F64, for_groups: F64) -> FamilyFit {
  blends = groups.map(samples => blend_items(samples, for_items))
  whole = blend(blends.map(own => (own.average, 1.0 / own.evidence + 1.0 / for_groups)))
  var scatter = whole.scatter, freedom = F64(groups.size - 1), logs = whole.log_determinant
  for at, samples in groups {
    influence = min(1.0, 30.0 / F64(samples.size))
    scatter += influence * (counted(samples) * vote_variance(samples) + blends[at].scatter)
    freedom += influence * (counted(samples) + F64(samples.size - 1))
    logs += influence * blends[at].log_determinant
  }

  variance = scatter / freedom
  guesses = ((for_items / 10.0).ln().powi(2) + (for_groups / 10.0).ln().powi(2)) / 4.0
  FamilyFit {
    average: whole.average,
    variance,
    evidence: whole.evidence,
    misfit: freedom * variance.ln() + logs + guesses,
  }
}

fn steadied_variance(samples: [Sample], usual_variance: F64) -> F64 {
  repeats = total(samples, sample => sample.votes - 1.0)
  (repeats * vote_variance(samples) + 10.0 * usual_variance) / (repeats + 10.0)
}

fn fitted_variance(samples: [Sample], usual_variance: F64, weight: F64) -> F64 {
  within = counted(samples) * steadied_variance(samples, usual_variance)
  (within + blend_items(samples, weight).scatter) / (counted(samples) + F64(samples.size - 1))
}

fn group_misfit(samples: [Sample], usual_variance: F64, weight: F64, guess: F64) -> F64 {
  variance = fitted_variance(samples, usual_variance, weight)
  surprise = min((weight / guess).ln().powi(2), 16.0 + (weight / 10.0).ln().powi(2) / 4.0)
  freedom = counted(samples) + F64(samples.size - 1)
  freedom * variance.ln() + blend_items(samples, weight).log_determinant + surprise
}

// The degrees of freedom within items, of which each has at most 30.
fn counted(samples: [Sample]) -> F64 { total(samples, sample => min(sample.votes - 1.0, 30.0)) }

fn vote_variance(samples: [Sample]) -> F64 {
  strays = total(samples, sample => min(sample.votes, 31.0) * sample.strays)
  own = total(samples, sample => min(1.0, 30.0 / (sample.votes - 1.0)) * sample.scatter)
  (own + strays) / counted(samples)
}

fn blend_items(samples: [Sample], weight: F64) -> Blend {
  blend(samples.map(sample => (sample.average, 1.0 / sample.votes + 1.0 / weight)))
}

fn blend(parts: [(F64, F64)]) -> Blend {
  evidence = total(parts, ((_, spread)) => 1.0 / spread)
  average = total(parts, ((own, spread)) => own / spread) / evidence
  Blend {
    average,
    evidence,
    scatter: total(parts, ((own, spread)) => (own - average).powi(2) / spread),
    log_determinant: total(parts, ((_, spread)) => spread.ln()) + evidence.ln(),
  }
}

// The same votes without and with a family, which has up to 40 groups of up to 64 items. One group
// stands out from the rest, and they differ by less than votes do, so neither weight is below one.
fn drawn_family_with_samples(
  seed: Int,
) -> (Ratings<Int, Int>, Ratings<Int, Int>, List<List<Sample>>) {
  scale = [pass_fail, five_stars, Scale { worst: -3, best: 7 }][seed % 3]
  var rng = random.new(seed), alone = Ratings<Int, Int>.new(scale)
  (variety, span) = (0.3 * 0.1.powi(rng.below(3)), F64(scale.span()))
  var groups = List.filled_by(rng.between(2, 40), group => {
    usual = if group == 0 { 0.4 + 0.2 * F64(seed % 2) } else { 0.5 + variety * (rng.float() - 0.5) }
    List.filled_by(rng.between(1, 1 << rng.below(7)), item => {
      // Groups in which every vote agrees have no likeliest weight, and other tests cover them.
      votes = rng.between(1, 1 << rng.below(16)) + if item == 0 { 3 } else { 0 }
      rate = usual + variety * (rng.float() - 0.5)
      liked = (F64(votes) * rate).round().to_int() else panic("it's small")
      alone.add(group, item, scale.best, liked)
      alone.add(group, item, scale.worst, votes - liked)
      liked_rate = F64(liked) / F64(votes)
      Sample {
        votes: F64(votes),
        average: F64(scale.worst) + liked_rate * span,
        scatter: F64(votes) * liked_rate * (1.0 - liked_rate) * span * span,
      }
    })
  })

  // New groups whose one item has a few votes, nearly all at one end of the scale.
  for _ in 0..rng.below(4) {
    votes = F64(rng.between(4, 10))
    alone.add(groups.size, 0, scale.best, votes.to_int_clamped(0, 10) - 1)
    alone.add(groups.size, 0, scale.worst)
    (average, scatter) = (F64(scale.best) - span / votes, (votes - 1.0) / votes * span * span)
    groups.push([Sample { votes, average, scatter }])
  }

  var placed = copy alone
  for group in 0..groups.size { placed.place(group, 0) }
  (alone, placed, groups)
}
