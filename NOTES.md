# Notes

## Open questions
- **What should a list be ordered by?** The spec wants one five-star review to rank below hundreds
  of nearly perfect ones, and each score to lie between the item's average and its group's. In a
  group of just those two items, the second forces the lone review's *score* to be the higher. So a
  ranking goes by the lower bound unless the caller asks for the score.
- **Should a lower bound hold for each item, or only for most of a group's?** The spec just says
  "cautious". It holds for each, so a good group can't lift a bound above what the item's own votes
  support. The price is that newcomers start low in the default ranking: one five-star review has a
  bound of at most 1.16, and nine have at most 3.87.
- **Should the package know who voted?** The spec only speaks of counts, so it doesn't. The caller
  names the old rating to change or withdraw a vote, and stops people from voting twice.

## Rules that must always hold
1. An adjusted score lies between the item's own average and its group's.
2. Within a group, more votes at the same average never mean a stronger pull.
3. Withdrawing a vote restores every count exactly.
4. One five-star review never outranks hundreds of nearly perfect ones.
5. A vote touches only its own count, and a call that's refused changes nothing.
6. Results depend only on the votes that a group has now, and not on how they got there.

## Other rules
- Rule 2 compares items at one moment. A new vote also teaches the group, which can move any score.
- An item or a group exists only while it has votes. The same item key in two groups is two items.
- A group's weight is at least one vote. Where the votes can't tell how items differ (one item, one
  vote each, or all votes alike) it's 10, and a group with little data leans toward that.
- A score is never further above the item's average than the scale's span over the whole square root
  of its votes. It's never further below than that, or than ten spans over its votes if that's more,
  as it is under 100 votes. So an outstanding item in a uniform group keeps what it has earned beyond
  ten lucky votes.
- A lower bound is the score less 1.645 standard errors, but no further below the item's average than
  a score may be. Within that distance, it's no higher than the 95% confidence limit of the item's
  own votes (Clopper-Pearson, approximated). Above all, it's at most the average after three more worst
  votes.
- On a pass or fail scale, an item is divided if each outcome has at least 5 votes and 30% of all.
