// A cautious lower bound on an item's true quality, which aims to be right 95% of the time for
// each item, even one that's unlike the rest of its group.

import ./prior { Prior }
import ./scale { Scale }
import ./score { Score, adjusted, average, is_on_scale, reach_of_luck, step }
import ./tally { Tally }

// The 95th percentile of the normal distribution.
const standard_errors = 1.6448536269514722

// By the "rule of three", something that a sample never showed may, at 95%, still be common enough
// to turn up three times in a sample of that size.
const unseen_worst_votes = 3

pub fn lower_bound(tally: Tally, prior: Prior) -> Score {
  require tally.votes > 0, is_on_scale(prior.average, tally.scale)

  claim is_on_scale(result, tally.scale)
  claim result <= average(tally)
  claim result <= bound_by_own_votes(tally)

  // Whatever the group is like, only a large sample gets near the top of the scale.
  claim if tally.votes <= 10 { result.units < tenths_up(tally.scale, 8) }
  claim if tally.votes >= 100 and average(tally).units >= tenths_up(tally.scale, 9) {
    result.units >= tenths_up(tally.scale, 8)
  }

  own = average(tally)
  score = adjusted(own, tally.votes, prior.average, prior.weight, tally.scale)

  prove if tally.votes >= 100 {
    10 * reach_of_luck(tally.scale, tally.votes).units <= tally.scale.span() * step
  }

  prove if tally.votes >= 100 and own.units >= tenths_up(tally.scale, 9) {
    average_after_bad_luck(tally).units >= tenths_up(tally.scale, 8)
  }

  // A poor group can't take away what the item's own votes establish, and a good or unanimous one
  // can't vouch for more than they do.
  likely = max(score - margin(tally, prior), own - reach_of_luck(tally.scale, tally.votes))
  likely.clamp(Score.units(tally.scale.worst * step), bound_by_own_votes(tally))
}

// The highest bound that the item can have in any group.
pub fn bound_by_own_votes(tally: Tally) -> Score {
  require tally.votes > 0

  claim is_on_scale(result, tally.scale) and result <= average(tally)

  established = average(tally) - reach_of_luck(tally.scale, tally.votes)
  min(max(confidence_limit(tally), established), average_after_bad_luck(tally))
}

// The lowest quality at which votes this good would still turn up 5% of the time.
//
// The votes are treated as trials that each win a prize or nothing, with the same mean and
// variance. For pass or fail, that's just what they are.
fn confidence_limit(tally: Tally) -> Score {
  claim result.units >= tally.scale.worst * step

  points = F64(tally.points())
  if points == 0.0 { return Score.units(tally.scale.worst * step) }

  prize = F64(tally.squares()) / points
  wins = points / prize
  losses = max(F64(tally.votes) - wins, 0.0)  // Rounding can put the wins just above the votes.
  rate = lowest_likely_rate(wins, losses)
  above_worst = (rate * prize * F64(step)).to_int(low: 0) else panic("a rate is from 0 to 1")
  Score.units(tally.scale.worst * step + above_worst)
}

// The Clopper-Pearson limit for a success rate, by Paulson's approximation, in which the cube roots
// of gamma variables are normal. It needs at least one win. Wilson's simpler limit would hold as
// little as 84% of the time where wins are rare.
fn lowest_likely_rate(wins: F64, losses: F64) -> F64 {
  (win_variance, loss_variance) = (1.0 / (9.0 * wins), 1.0 / (9.0 * (losses + 1.0)))
  (win_mean, loss_mean) = (1.0 - win_variance, 1.0 - loss_variance)
  divisor = loss_mean.powi(2) - standard_errors.powi(2) * loss_variance
  deviation = (win_mean.powi(2) * loss_variance + divisor * win_variance).sqrt()
  fewest_wins = wins * ((win_mean * loss_mean - standard_errors * deviation) / divisor).powi(3)
  fewest_wins / (fewest_wins + losses + 1.0)
}

// How far below its adjusted score the item's true quality could be, if the model is right.
fn margin(tally: Tally, prior: Prior) -> Score {
  claim result >= 0

  votes_in_score = F64(tally.votes) + F64(prior.weight)
  group_share = F64(prior.weight) / votes_in_score
  vote_variance =
    (1.0 - group_share) * tally.variance() + group_share * prior.vote_deviation.powi(2)

  // The second term is the doubt about the group's average, which matters in a small group.
  variance = vote_variance * (1.0 / votes_in_score + group_share.powi(2) / prior.evidence)
  units = (standard_errors * variance.sqrt() * F64(step)).ceil().to_int(low: 0)
    else panic("a margin is at most a few times the scale's span")
  Score.units(units)
}

// The item's average if its next few votes were the worst possible.
fn average_after_bad_luck(tally: Tally) -> Score {
  require tally.votes > 0

  claim is_on_scale(result, tally.scale) and result <= average(tally)

  above_worst = i128(tally.points()) * step / (tally.votes + unseen_worst_votes)
  Score.units(tally.scale.worst * step + Int(above_worst))
}

// The units of the Score that's this many tenths of the way from the worst rating to the best.
pub spec fn tenths_up(scale: Scale, tenths: Int) -> Int {
  scale.worst * step + tenths * (scale.best - scale.worst) * (step / 10)
}
