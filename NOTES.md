# Notes

## Open questions
- **What should a list be ordered by?** The spec wants one five-star review to rank below hundreds
  of nearly perfect ones, and each score to lie between the item's average and its group's. In a
  group of just those two items, the second forces the lone review's *score* to be the higher. So a
  ranking goes by the lower bound unless the caller asks for the score.
- **Should a lower bound hold for each item, or only for most of a group's?** The spec just says
  "cautious". It holds for each, so a good group can't lift a bound above what the item's own votes
  support. The price is that newcomers start low in the default ranking: one five-star review has a
  bound of at most 1.16, and nine have at most 3.87.
- **How much of a small sample may be put down to luck?** Ten votes, so that flukes don't top a long
  list. The price is that a real standout starts slowly: among items that all pass 1% of the time, 10
  passes in a row score 1%, 20 score 50% and 100 score 90%. A smaller number would find it sooner, and
  let flukes back in. At any number, luck can reorder items with 100 votes or more by a little.
- **May a better vote lower an item's bound?** It can, since a vote that's far from the rest widens the
  doubt. Nineteen two-star reviews have a bound of 1.86, and with a five-star one added it's 1.84, so
  the better item ranks lower. Ruling that out would take a different kind of bound, such as one that
  ignores how well the votes agree, which is much lower for most items.
- **Does rule 2 also follow one item over time?** It's taken to compare items at one moment. A new vote
  also teaches the group, so one at an item's own average can leave it pulled slightly further than
  before. To rule that out, what's learned would have to stay fixed until the caller refreshed it.
- **Should the package know who voted?** The spec only speaks of counts, so it doesn't. The caller
  names the old rating to change or withdraw a vote, and stops people from voting twice.

## Rules that must always hold
1. An adjusted score lies between the item's own average and its group's, which is never beyond all
   of its items' averages.
2. Within a group, more votes at the same average never mean a stronger pull.
3. Withdrawing a vote restores every count exactly.
4. One five-star review never outranks hundreds of nearly perfect ones in the default ranking, and a
   lucky tiny sample is pulled down by the group's whole weight.
5. A vote touches only its own count, and a call that's refused changes nothing.
6. Results depend only on the votes that a group has now, and not on how they got there.

## Other rules
- An item or a group exists only while it has votes. The same item key in two groups is two items.
- A group's weight is at least one vote. Where the votes can't tell how items differ (one item, one
  vote each, or all votes alike) it's 10, and a group with little data leans toward that.
- A group has one weight. If its best sellers are alike and its other items aren't, the weight can jump
  from what suits one kind to what suits the other.
- A score is never further above the item's average than the scale's span over the whole square root
  of its votes. It's never further below than that, or than ten spans over its votes if that's more,
  as it is under 100 votes. So an outstanding item in a uniform group keeps what it has earned beyond
  ten lucky votes.
- A lower bound is the score less 1.645 standard errors, but no further below the item's average than
  a score may be. Within that distance, it's no higher than the 95% confidence limit of the item's
  own votes (Clopper-Pearson, approximated). Above all, it's at most the average after three more worst
  votes.
- On a pass or fail scale, an item is divided if each outcome has at least 5 votes and 30% of all.
