// Learns a family's average, and how much its groups really differ.
//
// The model is that of fit.stet with one more level: groups' true averages scatter around the
// family's. So there are two weights, one for items and one for groups. They're fitted together,
// since in groups of one item only their joint effect can be seen.

import ./cohorts { Cohort, is_unanimous }
import ./deviation { seen_in_family }
import ./fit { Averages, Fit, Noise, fit_with, precision }
import ./group_votes { GroupVotes, real_votes }
import ./lone_group { learn }
import ./scale { Scale }
import ./score { Score, Weight, is_on_scale, score_at, weight_of }
import ./search { Candidate, default_weight, likeliest, surprise }
import ./tempering { temper_family }

// Groups may differ by far more than votes do. A fit that couldn't say so, by a weight below one,
// would blame their items instead. This allows for a thousand times more.
const lowest_power = -6

// What a family's votes say about a group before its own are looked at.
pub data FamilyPrior {
  // The average of the groups' averages. Well-known groups count about equally, so a huge one
  // doesn't set the standard alone.
  average: Score,
  // The standard deviation of the groups' true averages, which is how much they really differ.
  group_deviation: F64,
  // How many votes `average` counts for in a group's average. It's high when the groups are alike.
  weight: Weight,
  // The weight that suits the family's items, which each group's own leans toward.
  item_weight: Weight,
  // These two are as in a group's Prior.
  vote_deviation: F64,
  evidence: F64,
  // How many of the family's groups have votes.
  groups: Int,
  // How much a group's items really differ, where that's more than `item_weight` can say.
  seen_item_deviation: F64? = none,
}

// Each of `groups` is the cohorts of a group that has votes.
pub fn learn_family(groups: [List<Cohort>], scale: Scale) -> FamilyPrior {
  require not groups.is_empty(), groups.all(cohorts => not cohorts.is_empty())

  claim result.groups == groups.size and is_on_scale(result.average, scale)
  claim any cohorts in groups {
    learn(cohorts, scale) returns _ and learn(cohorts, scale).average <= result.average
  }

  claim any cohorts in groups {
    learn(cohorts, scale) returns _ and learn(cohorts, scale).average >= result.average
  }

  real = groups.map(cohorts => real_votes(cohorts))
  tempered = temper_family(real, scale)
  (item_weight, weight) = if all_votes_agree(groups) {
    (default_weight, default_weight)
  } else {
    likeliest_weights(tempered)
  }

  fit = pool_with(item_weight, real).fit(weight)
  FamilyPrior {
    average: among_groups(score_at(fit.average, scale), groups, scale),
    group_deviation: pool_with(item_weight, tempered).group_deviation(weight),
    weight: weight_of(weight),
    item_weight: weight_of(item_weight),
    vote_deviation: fit.variance.sqrt(),
    evidence: fit.evidence,
    groups: groups.size,
    seen_item_deviation: seen_in_family(tempered, item_weight),
  }
}

// The fit weighs each group's items afresh, which could put it beyond the average that every group
// has alone. Those take long to learn, so this stops once it has seen one on each side.
fn among_groups(average: Score, groups: [List<Cohort>], scale: Scale) -> Score {
  require not groups.is_empty(), groups.all(cohorts => not cohorts.is_empty())

  claim is_on_scale(result, scale)
  claim any cohorts in groups {
    learn(cohorts, scale) returns _ and learn(cohorts, scale).average <= result
  }

  claim any cohorts in groups {
    learn(cohorts, scale) returns _ and learn(cohorts, scale).average >= result
  }

  var lowest = learn(groups[0], scale).average
  var highest = lowest
  for cohorts in groups[1..] {
    if lowest <= average <= highest { return average }
    alone = learn(cohorts, scale).average
    lowest = min(lowest, alone)
    highest = max(highest, alone)
  }

  average.clamp(lowest, highest)
}

// The weights for items and for groups. Each try at the first is judged with its own best second.
fn likeliest_weights(tempered: [GroupVotes]) -> (F64, F64) {
  for_items = likeliest(weight => pool_with(weight, tempered).likeliest().misfit + surprise(weight))
  (for_items.weight, pool_with(for_items.weight, tempered).likeliest().weight)
}

fn all_votes_agree(groups: [List<Cohort>]) -> Bool {
  groups.all(cohorts => is_unanimous(cohorts) and level_of(cohorts) == level_of(groups[0]))
}

// The rating that a unanimous group's votes give, in steps above the worst.
fn level_of(cohorts: [Cohort]) -> Int { cohorts[0].points / cohorts[0].votes() }

// What the groups show once the items' weight is settled, which is the part of a fit that doesn't
// depend on the groups' weight.
type Pool { members: List<Member>, noise: Noise, doubt: F64 }

// A group's average, in steps above the worst rating, and how many votes that's worth.
type Member { average: F64, evidence: F64 }

Member is Averages {
  inline fn count(self) -> F64 { 1.0 }
  inline fn votes_behind(self) -> F64 { @evidence }
  inline fn mean(self) -> F64 { @average }
  inline fn scatter_around(self, level: F64) -> F64 { (@average - level).powi(2) }
}

fn pool_with(item_weight: F64, groups: [GroupVotes]) -> Pool {
  var pool = Pool {
    members: [],
    noise: Noise { scatter_within: 0.0, degrees_of_freedom: F64(groups.size - 1) },
    doubt: 0.0,
  }

  for group in groups {
    (fit, influence) = (group.fit(item_weight), group.influence())
    freedom = influence * group.noise.degrees_of_freedom
    pool.members.push(Member { average: fit.average, evidence: fit.evidence })
    pool.noise.scatter_within += freedom * fit.variance
    pool.noise.degrees_of_freedom += freedom
    pool.doubt += influence * group.doubt(item_weight, fit)
  }

  pool
}

fn Pool.likeliest(self) -> Candidate {
  likeliest(weight => @misfit(weight) + surprise(weight), lowest_power)
}

fn Pool.misfit(self, weight: F64) -> F64 {
  fit = @fit(weight)
  var total = @noise.degrees_of_freedom * fit.variance.ln() + @doubt + fit.evidence.ln()

  // A log for each group would be most of the time that a family takes. A precision is at most
  // `max_weight`, so sixteen can share one without overflow.
  for chunk in @members.chunks(16) {
    var product = 1.0
    for member in chunk { product *= precision(member, weight) }
    total -= product.ln()
  }

  total
}

fn Pool.fit(self, weight: F64) -> Fit { fit_with(weight, @members, @noise) }

// How far a group's true average is expected to be from the family's, given its votes. That can't
// be read from the weight, which says nothing where votes don't scatter at all.
fn Pool.group_deviation(self, weight: F64) -> F64 {
  fit = @fit(weight)
  var total = 0.0
  for member in @members {
    both = member.evidence + weight
    total += (member.evidence / both * (member.average - fit.average)).powi(2) + fit.variance / both
  }

  (total / F64(@members.size)).sqrt()
}
