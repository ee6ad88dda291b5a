// What a group learns when it has a family to lean on, as well as its own votes.

import ./cohorts { Cohort, is_unanimous }
import ./deviation { seen_in_group }
import ./family { FamilyPrior }
import ./group_votes { GroupVotes, real_votes }
import ./lone_group { learn }
import ./prior { Prior }
import ./scale { Scale }
import ./score { is_on_scale, lucky_votes, score_at, weight_of }
import ./search { surprise }
import ./tempering { temper }

// How many votes the family counts for in a group's estimate of how votes scatter. On their own, a
// few that happen to agree would look certain, and make every difference between items look real.
const borrowed_votes = 10.0

// A group that's more than this many standard errors from its family has shown that it's different.
// Chance does that to fewer than one group in ten thousand.
const telling_errors = 4.0

pub fn lean(cohorts: [Cohort], family: FamilyPrior, scale: Scale) -> Prior {
  require not cohorts.is_empty(), is_on_scale(family.average, scale)

  spec own = learn(cohorts, scale)

  claim is_on_scale(result.average, scale)
  claim own.average <= result.average <= family.average
    or family.average <= result.average <= own.average
  claim if family.groups == 1 { identical(result, own) }

  alone = learn(cohorts, scale)
  if family.groups == 1 { return alone }

  // The family has shown what's usual for items, so here one is enough to compare tiny samples
  // with.
  var real = real_votes(cohorts)
  var tempered = temper(real, scale, fewest: 1)

  variance = steadied_variance(real, family)
  real.assume_variance(variance)
  tempered.assume_variance(steadied_variance(tempered, family))

  weight = if is_unanimous(cohorts) {
    F64(family.item_weight)
  } else {
    tempered.likeliest_weight(tried => surprise_in(family, tried))
  }

  fit = real.fit(weight)
  gap = F64(family.average) - F64(scale.worst) - fit.average

  // `variance` misses a stray vote that's its item's only one, which the tempered fit's doesn't.
  widest = max(variance, tempered.fit(weight).variance)
  closed = part_closed(gap, fit.evidence, widest, family)

  // The new weight shifts the average too, and that may not take it away from the family's.
  average = score_at(fit.average + closed * gap, scale)
  Prior {
    average: average.clamp(min(alone.average, family.average), max(alone.average, family.average)),
    weight: weight_of(weight),
    vote_deviation: variance.sqrt(),
    evidence: 1.0 / ((1.0 - closed) / fit.evidence + closed.powi(2) / family.evidence),
    seen_deviation: seen_in_group(tempered, weight, in_family: family.seen_item_deviation),
  }
}

// The variance of the group's votes within their items, with the family's mixed in.
fn steadied_variance(group: GroupVotes, family: FamilyPrior) -> F64 {
  // An item's first vote can't show any scatter.
  repeats = F64(group.votes() - group.items())
  own = if repeats == 0.0 { 0.0 } else { group.noise.scatter_within / group.freedom_within() }
  (own * repeats + borrowed_votes * family.vote_deviation.powi(2)) / (repeats + borrowed_votes)
}

// A weight's misfit before the group's votes are seen. The family's is taken to be off by a factor
// of only e, or among thousands of small groups, a few would fit their weight to a fluke. A group
// whose votes show that it's different is judged as it would be alone.
fn surprise_in(family: FamilyPrior, weight: F64) -> F64 {
  min((weight / F64(family.item_weight)).ln().powi(2), telling_errors.powi(2) + surprise(weight))
}

// The part of the gap up to the family's average that's closed, for a group whose own average is
// worth `evidence` votes.
//
// Thousands of groups that are alike give the family a weight that would swamp the one that isn't.
// So that part falls away once the gap is too wide for chance, but for what a few votes could
// explain.
fn part_closed(gap: F64, evidence: F64, variance: F64, family: FamilyPrior) -> F64 {
  learned = F64(family.weight) / (F64(family.weight) + evidence)
  by_chance = telling_errors.powi(2) * max(variance, family.vote_deviation.powi(2)) / evidence
  if gap.powi(2) <= by_chance { return learned }

  // As with items, good votes are doubted for longer, since flukes are what would top a list.
  doubted_votes = if gap < 0.0 { F64(lucky_votes) } else { 1.0 }
  min(learned, max(by_chance / gap.powi(2), doubted_votes / evidence))
}

// What's expected of a group that has no votes yet.
pub fn newcomer(family: FamilyPrior) -> Prior {
  Prior {
    average: family.average,
    weight: family.item_weight,
    vote_deviation: family.vote_deviation,
    evidence: 1.0 / (1.0 / F64(family.weight) + 1.0 / family.evidence),
    seen_deviation: family.seen_item_deviation,
  }
}
