// A cautious lower bound on an item's true quality, which aims to be right 95% of the time.

import ./prior { Prior }
import ./scale { Scale }
import ./score { Score, adjusted, average, is_on_scale, reach_of_chance, step }
import ./tally { Tally }

// The 95th percentile of the normal distribution.
const standard_errors = 1.6448536269514722

// By the "rule of three", something that a sample never showed may, at 95%, still be common enough
// to turn up three times in a sample of that size.
const unseen_worst_votes = 3

pub fn lower_bound(tally: Tally, prior: Prior) -> Score {
  require tally.votes > 0, is_on_scale(prior.average, tally.scale)

  claim is_on_scale(result, tally.scale)
  claim result <= average(tally)

  // Whatever the group is like, only a large sample gets near the top of the scale.
  claim if tally.votes <= 10 { result.units < tenths_up(tally.scale, 8) }
  claim if tally.votes >= 100 and average(tally).units >= tenths_up(tally.scale, 9) {
    result.units >= tenths_up(tally.scale, 8)
  }

  own = average(tally)
  score = adjusted(own, tally.votes, prior.average, prior.weight, tally.scale)

  prove if tally.votes >= 100 {
    10 * reach_of_chance(tally.scale, tally.votes).units <= tally.scale.span() * step
  }

  // A poor group can't take away what the item's own votes establish, and a good or unanimous one
  // can't vouch for more than they do.
  likely = max(score - margin(tally, prior), own - reach_of_chance(tally.scale, tally.votes))
  likely.clamp(Score.units(tally.scale.worst * step), average_after_bad_luck(tally))
}

// How far below its adjusted score the item's true quality could be, if the model is right.
fn margin(tally: Tally, prior: Prior) -> Score {
  claim result >= 0

  votes_in_score = F64(tally.votes) + F64(prior.weight)
  group_share = F64(prior.weight) / votes_in_score
  vote_variance =
    (1.0 - group_share) * tally.variance() + group_share * prior.vote_deviation.powi(2)

  // The second term is the doubt about the group's average, which matters in a small group.
  variance = vote_variance * (1.0 / votes_in_score + group_share.powi(2) / prior.evidence)
  units = (standard_errors * variance.sqrt() * F64(step)).ceil().to_int(low: 0)
    else panic("a margin is at most a few times the scale's span")
  Score.units(units)
}

// The item's average if its next few votes were the worst possible.
fn average_after_bad_luck(tally: Tally) -> Score {
  require tally.votes > 0

  claim is_on_scale(result, tally.scale) and result <= average(tally)

  above_worst = i128(tally.points()) * step / (tally.votes + unseen_worst_votes)
  Score.units(tally.scale.worst * step + Int(above_worst))
}

// The units of the Score that's this many tenths of the way from the worst rating to the best.
pub spec fn tenths_up(scale: Scale, tenths: Int) -> Int {
  scale.worst * step + tenths * (scale.best - scale.worst) * (step / 10)
}
