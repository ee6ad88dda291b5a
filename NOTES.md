# Notes

## Open questions
None.

## Rules that must always hold
1. An adjusted score lies between the item's own average and its group's. That's never beyond all of
   the group's items' averages, or for a group in a family, beyond all of the family's items'.
2. Within a group, more votes at the same average never mean a stronger pull. This compares items at
   one moment. A new vote also teaches the group, so it can leave its own item pulled slightly further.
3. Withdrawing a vote restores every count exactly.
4. One five-star review never outranks hundreds of nearly perfect ones in the default ranking of a
   group or a family, mixed or not, and a lucky tiny sample is pulled down by the group's whole weight.
5. A vote touches only its own count, and a call that's refused changes nothing. Placing a group is
   never refused, changes no count, and adds no limit on votes.
6. Results depend only on the votes that a group has now, or in a family, on the groups and votes that
   the family has now. They don't depend on the order in which those came, or on anything outside.
7. A placed group's average lies between the one that it would have alone and its family's. A family's
   is never beyond all of those that its groups would have alone.
8. Where only one of a family's groups has votes, that group's results are exactly as they'd be alone.
9. A family's ranking, mixed or not, lists each item that has votes in the family once, with the same
   summary as anywhere else.
10. The items of any one group appear there in the same order as in that group's own ranking.
11. Where many votes show that a group's items, or a family's groups, are alike, one newcomer's single
    vote doesn't overturn that. README.md says how many it takes.
12. A program that uses the package as README.md shows can be released, with nothing to prove or copy in.
13. Mixing never lists an item with 10 votes or fewer above one that it would otherwise follow.

## Other rules
- An item exists only while it has votes. The same item key in two groups is two items.
- The package doesn't know who voted. The caller names the old rating to change or withdraw a vote, and
  stops people from voting twice.
- A ranking goes by the lower bound unless the caller asks for the score. By score, a lone review can
  beat hundreds of nearly perfect ones, as rule 1 forces in a group of just those two items.
- A group's weight is at least one vote. Where the votes can't tell how items differ (one item, one
  vote each, or all votes alike) it's 10 outside a family, and a group with little data leans toward that.
- A few stray votes in tiny samples (10 votes or fewer) don't lower a group's weight. While it's chosen,
  the samples of each size are drawn in toward the items that have more votes, until their votes scatter
  at most two standard errors more than those items' do. Averages and scores use the votes as they are.
  - It takes three such items, or in a placed group, one.
  - No more scatter is cut than five votes could cause from across the whole scale. So many tiny samples
    that really differ still lower the weight.
- A group has one weight. If its best sellers are alike and its other items aren't, the weight can jump
  from what suits one kind to what suits the other.
- With many votes each, `item_deviation()` is the standard deviation of the items' averages. With fewer,
  it leans toward the guess that the weight stands for. With one item or one vote each, it's that guess, or
  in a family whose items differ by more than their votes do, the family's figure.
- A score is never further above the item's average than the scale's span over the whole square root
  of its votes. It's never further below than that, or than ten spans over its votes if that's more,
  as it is under 100 votes. So an outstanding item in a uniform group keeps what it has earned beyond
  ten lucky votes.
- Ten votes of a small sample may be put down to luck, so a real standout starts slowly: among items that
  all pass 1% of the time, 10 passes in a row score 1%, 20 score 50% and 100 score 90%.
- A lower bound holds for each item, and not just for most of a group's. So newcomers start low: one
  five-star review has a bound of at most 1.16, and nine have at most 3.87.
- A better vote may lower an item's bound, since one that's far from the rest widens the doubt. Nineteen
  two-star reviews have a bound of 1.86, and with a five-star one added it's 1.84.
- A lower bound is the score less 1.645 standard errors, but no further below the item's average than
  a score may be. Within that distance, it's no higher than the 95% confidence limit of the item's
  own votes (Clopper-Pearson, approximated). Above all, it's at most the average after three more worst
  votes.
- On a pass or fail scale, an item is divided if each outcome has at least 5 votes and 30% of all.

### Families
- A group is in one family at most, so placing it again moves it. It may be placed before it has votes,
  and stays placed when its last is withdrawn. Taking out a group that's in none does nothing.
- One key may name both a family and an unrelated group. Families don't nest.
- A family learns its average and how much its groups really differ, and has neither without votes. One
  huge group doesn't decide its average, and a group counts for at most 30 items in what the family
  learns about how votes and items scatter.
- While a family's weights are chosen, tiny samples are drawn in three times: within each group, then
  across the family, and last as whole groups, where a group has 10 votes or fewer in all.
- A group's average is pulled far toward its family's where its evidence is thin and the groups are
  alike, and little where its votes show that it's different. Its scores and bounds use that average.
  - The family's average counts for at least one vote in it.
  - Beyond four standard errors from the family's, the share of the gap that's closed is at most 16 over
    the square of that number, or if it's more, what ten good votes or one bad one could explain.
- A placed group's weight leans toward what the family shows, in place of 10, and more firmly. If its
  votes plainly call for another, it jumps to about the weight that it would have alone. In its scatter
  of votes, the family's counts for ten votes. So a small group whose items differ far more than its
  family's do is pulled too hard until it has the votes to show that.
- A placed group without votes reports its family's average, if there is one, and the weight that the
  family shows.
- Before a family's ranking is mixed, ties go to the higher score, then more votes, then the lesser group
  key, then the lesser item key.
- A family's ranking by lower bound is mixed, unless the caller turns that off. One by score never is.
  When the last three rows are from one group and the next would be too, the first unlisted item from any
  other group is listed next, if it has more than 10 votes and its score is at least the family's average.
  - If that item can't be listed next, the run goes on, and no item further down is tried. The same item
    is looked at again after each row.
