// What's reported about an item, given its votes and what was learned from its group.

import ./bound { lower_bound }
import ./divided { has_two_camps, is_divided }
import ./prior { Prior }
import ./score { Score, adjusted, average, is_on_scale }
import ./tally { Tally }

pub data Summary {
  votes: Int,
  // The plain average of the item's own votes.
  average: Score,
  group_average: Score,
  // The adjusted score, which is the best guess at the item's true quality.
  score: Score,
  // The item's true quality is at least this, about 95 times in 100 or more, in any group.
  lower_bound: Score,
  // Whether the votes form two large camps, at opposite ends of the scale.
  is_divided: Bool,
}

// How far the score was pulled from the item's own average.
pub fn Summary.pull(self) -> Score { (@score - @average).abs() }

pub fn summarize(tally: Tally, prior: Prior) -> Summary {
  require tally.votes > 0, is_on_scale(prior.average, tally.scale)

  claim result.votes == tally.votes and result.average == average(tally)
  claim result.is_divided == has_two_camps(tally)

  own = average(tally)
  score = adjusted(own, tally.votes, prior.average, prior.weight, tally.scale)
  Summary {
    votes: tally.votes,
    average: own,
    group_average: prior.average,
    score,
    lower_bound: lower_bound(tally, prior),
    is_divided: is_divided(tally),
  }
}
