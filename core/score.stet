// Pulls an item's average toward its group's.
//
// Scores are exact decimals because the rules about them have to hold after rounding too, and so
// that equal averages compare as equal.

import ./scale { Scale }
import ./tally { Tally, max_votes }

// A place on the scale, such as 4.25 stars or a success rate of 0.9.
pub type Score = Decimal(12)

// The units of a Score from one rating to the next.
pub const step = 1_000_000_000_000

pub const max_weight = max_votes

// How many votes a group's average counts for, in each of its items' scores. It's at least one, so
// that a lone vote is never taken at face value.
pub type Weight = Decimal(3) where one_vote <= it.units <= max_weight * one_vote

// The units of a Weight in one vote.
pub const one_vote = 1000

// Any item may owe this many of its votes to luck.
pub const lucky_votes = 10

pub fn is_on_scale(score: Score, scale: Scale) -> Bool {
  scale.worst * step <= score.units <= scale.best * step
}

// The nearest Score to this many steps above the worst rating.
pub fn score_at(steps: F64, scale: Scale) -> Score {
  units = (steps * F64(step)).round().to_int_clamped(0, scale.span() * step)
  Score.units(scale.worst * step + units)
}

// The nearest Weight to this many votes.
pub fn weight_of(votes: F64) -> Weight {
  Weight.units((votes * F64(one_vote)).round().to_int_clamped(one_vote, max_weight * one_vote))
}

// The plain average of an item's votes, rounded to the nearest unit.
pub fn average(tally: Tally) -> Score {
  require tally.votes > 0

  spec above_worst = result.units - tally.scale.worst * step

  claim 2 * (above_worst * tally.votes - tally.points() * step).abs() <= tally.votes
  claim is_on_scale(result, tally.scale)

  mean(tally.points(), tally.votes, tally.scale)
}

// The average of votes that add up to this many steps above the worst rating, with a half rounded
// up.
pub fn mean(points: Int, votes: Int, scale: Scale) -> Score {
  require votes > 0, 0 <= points <= scale.span() * votes

  claim is_on_scale(result, scale)
  claim rounds_below(points, votes, result.units - scale.worst * step + 1)
  claim not rounds_below(points, votes, result.units - scale.worst * step)

  rounded = (i128(points) * step + votes / 2) / votes
  Score.units(scale.worst * step + Int(rounded))
}

// Whether that average is less than this many units above the worst rating.
pub spec fn rounds_below(points: Int, votes: Int, units: Int) -> Bool {
  2 * points * step < (2 * units - 1) * votes
}

// The furthest that chance could plausibly put an average of this many votes from the item's true
// quality. It's twice the largest standard error that the scale allows.
fn reach_of_chance(scale: Scale, votes: Int) -> Score {
  require votes > 0

  Score.units(scale.span() * step / votes.isqrt())
}

// The furthest that a group can pull an item's average down. In a long list, many small samples are
// luckier than `reach_of_chance` allows, and those are the ones that would top it. From 100 votes
// on, the two are the same.
pub fn reach_of_luck(scale: Scale, votes: Int) -> Score {
  require votes > 0

  max(reach_of_chance(scale, votes), Score.units(scale.span() * step * lucky_votes / votes))
}

// The average that an item would have with `weight` more votes at the group's average.
//
// It's never moved further than chance could explain. Without that limit, one outstanding item in a
// group that's otherwise uniform would be pulled most of the way down, despite hundreds of votes.
pub fn adjusted(own: Score, votes: Int, group: Score, weight: Weight, scale: Scale) -> Score {
  require 1 <= votes <= max_votes, is_on_scale(own, scale), is_on_scale(group, scale)

  claim own <= result <= group or group <= result <= own

  shift = Score.units(pull((group - own).abs().units, votes, weight))
  if group > own {
    own + min(shift, reach_of_chance(scale, votes))
  } else {
    own - min(shift, reach_of_luck(scale, votes))
  }
}

// The part of the gap between the two averages that the group's weight closes.
fn pull(gap: Int, votes: Int, weight: Weight) -> Int {
  require gap >= 0, 1 <= votes <= max_votes

  claim 0 <= result <= gap

  Int(i128(gap) * weight.units / (weight.units + votes * one_vote))
}

pub proof fn more_votes_pull_less(
  own: Score,
  fewer: Int,
  more: Int,
  group: Score,
  weight: Weight,
  scale: Scale,
) {
  require 1 <= fewer <= more <= max_votes, is_on_scale(own, scale), is_on_scale(group, scale)

  claim (adjusted(own, more, group, weight, scale) - own).abs()
    <= (adjusted(own, fewer, group, weight, scale) - own).abs()

  // The pull and its limits are all quotients whose divisors grow with the votes.
  scaled_gap = (group - own).abs().units * weight.units
  quotient_shrinks(scaled_gap, weight.units + fewer * one_vote, weight.units + more * one_vote)
  quotient_shrinks(scale.span() * step, fewer.isqrt(), more.isqrt())
  quotient_shrinks(scale.span() * step * lucky_votes, fewer, more)
}

// The limits as README.md gives them. They have their own numbers, so that they check the code's
// too.
pub proof fn pull_is_limited(own: Score, votes: Int, group: Score, weight: Weight, scale: Scale) {
  require 1 <= votes <= max_votes, is_on_scale(own, scale), is_on_scale(group, scale)

  spec span = (scale.best - scale.worst) * 1_000_000_000_000
  spec rise = adjusted(own, votes, group, weight, scale).units - own.units

  claim rise * votes.isqrt() <= span
  claim -rise * votes.isqrt() <= span or -rise * votes <= 10 * span
}

// The limit never applies to ten votes or fewer that are being pulled down.
pub proof fn few_votes_are_pulled_in_full(
  own: Score,
  votes: Int,
  group: Score,
  weight: Weight,
  scale: Scale,
) {
  require 1 <= votes <= 10, group <= own, is_on_scale(own, scale), is_on_scale(group, scale)

  spec both = votes * one_vote + weight.units
  spec total = votes * one_vote * own.units + weight.units * group.units

  claim 0 <= adjusted(own, votes, group, weight, scale).units * both - total < both
}

proof fn quotient_shrinks(dividend: Int, smaller: Int, larger: Int) {
  require dividend >= 0, 1 <= smaller <= larger

  claim dividend / larger <= dividend / smaller
}
