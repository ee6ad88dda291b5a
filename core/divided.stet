// Spots love-it-or-hate-it items, which an average can't tell from middling ones.

import ./tally { Tally }

// Fewer votes than this are a few dissenters, and not a camp.
const min_camp_votes = 5
const min_camp_percent = 30
const max_middle_percent = 15

// Whether there's a large camp at each end of the scale, with few votes between them. A camp is the
// votes within a quarter of the scale of its end, such as one and two stars out of five.
pub fn is_divided(tally: Tally) -> Bool {
  claim result == has_two_camps(tally)

  // Agreement is never called division, and nor is a handful of votes.
  claim if result {
    tally.votes >= 10 and every rating: Int { 10 * tally.count(rating) <= 7 * tally.votes }
  }

  (worst, best) = (tally.scale.worst, tally.scale.best)
  quarter = tally.scale.span() / 4
  against = tally.count_between(worst, worst + quarter)
  in_favor = tally.count_between(best - quarter, best)
  smaller_camp = min(against, in_favor)
  middle = tally.votes - against - in_favor

  smaller_camp >= min_camp_votes
    and 100 * smaller_camp >= min_camp_percent * tally.votes
    and 100 * middle <= max_middle_percent * tally.votes
}

// The rule as README.md gives it. It has its own numbers, so that it checks the constants too.
pub spec fn has_two_camps(tally: Tally) -> Bool {
  opaque

  (worst, best) = (tally.scale.worst, tally.scale.best)
  bottom = tally.votes_between(worst, worst + (best - worst) / 4)
  top = tally.votes_between(best - (best - worst) / 4, best)
  bottom >= 5
    and top >= 5
    and 100 * bottom >= 30 * tally.votes
    and 100 * top >= 30 * tally.votes
    and 100 * (tally.votes - bottom - top) <= 15 * tally.votes
}
