// What has been learned about a group. lone_group.stet learns it from the group's votes alone, and
// leaning.stet with the help of what family.stet has learned.

import ./deviation { seen_or_guessed }
import ./score { Score, Weight }

// What a group's votes say about an item before its own are looked at.
pub data Prior {
  // The average of the items' averages. Each counts by votes / (votes + weight), so well-known
  // items count about equally, and a best seller doesn't set the standard alone.
  average: Score,
  // How many votes `average` counts for in an item's score. It's high when the items are alike.
  weight: Weight,
  // The standard deviation of votes around their item's true quality.
  vote_deviation: F64,
  // How many votes for one item would pin its quality down as well as `average` is pinned down.
  evidence: F64,
  // What `item_deviation` returns, if votes have shown it.
  seen_deviation: F64? = none,
}

// The standard deviation of the items' true qualities, which is how much they really differ. Where
// votes can't show it, it's a guess. deviation.stet says which figure is given when.
pub fn Prior.item_deviation(self) -> F64 {
  seen_or_guessed(@seen_deviation, @vote_deviation, @weight)
}
