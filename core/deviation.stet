// How much a group's items really differ. `Prior.item_deviation` gives the first of these figures
// that there is:
//
// 1. What the group's own votes show. That takes two items, one of which has two votes or more.
// 2. What its family's groups show together, but only if the family's weight may understate it.
// 3. The guess that the group's weight stands for.
//
// The first two are worked out from tempered votes, and kept as the Prior's `seen_deviation`. A
// family's only group with votes is as it would be alone, so it never gets the second.

import ./group_votes { GroupVotes }
import ./score { Weight }

// The first figure, or else the second.
pub fn seen_in_group(tempered: GroupVotes, weight: F64, in_family: F64? = none) -> F64? {
  shown_by(tempered, weight) else in_family
}

// The second figure.
pub fn seen_in_family(tempered: [GroupVotes], item_weight: F64) -> F64? {
  if not may_understate(item_weight) { return none }

  var total = 0.0, items = 0.0
  for group in tempered {
    deviation = shown_by(group, item_weight) else continue
    counted = group.influence() * F64(group.items())
    total += counted * deviation.powi(2)
    items += counted
  }

  if items == 0.0 { none } else { (total / items).sqrt() }
}

// The figure that was seen, or else the third.
pub fn seen_or_guessed(seen: F64?, vote_deviation: F64, weight: Weight) -> F64 {
  seen else (vote_deviation / F64(weight).sqrt())
}

// A weight can't go below one vote, so it can't say that items differ by more than their votes do.
fn may_understate(weight: F64) -> Bool { weight <= 1.0 }

// How far an item's true quality is expected to be from the group's average, given its votes. It's
// none for one item, or one vote each.
fn shown_by(tempered: GroupVotes, weight: F64) -> F64? {
  items = F64(tempered.items())
  freedom_within = tempered.freedom_within()
  if items == 1.0 or freedom_within == 0.0 { return none }

  fit = tempered.fit(weight)
  var seen = 0.0, unseen = 0.0, trusted = 0.0, by_chance = 0.0
  for batch in tempered.batches {
    votes = F64(batch.votes_each)
    trust = (votes / (votes + weight)).powi(2)
    seen += trust * batch.scatter_around(fit.average)
    unseen += F64(batch.items) * fit.variance / (votes + weight)
    trusted += trust * F64(batch.items)
    by_chance += trust * F64(batch.items) * tempered.noise.scatter_within / freedom_within / votes
  }

  // Where the weight may pull items too close, their averages say more, less what chance adds to
  // them.
  expected = (seen + unseen) / items
  if not may_understate(weight) { return expected.sqrt() }
  max(expected, (seen - by_chance) / trusted).sqrt()
}
