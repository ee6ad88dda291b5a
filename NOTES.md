# Notes

## Open questions
None.

## Rules that must always hold
1. An adjusted score lies between the item's own average and its group's.
2. A group's average is never beyond all of its items' averages, or in a family, beyond all of the
   family's items'. A placed group's lies between the one that it would have alone and its family's, and
   a family's is never beyond all of those that its groups would have alone.
3. Within a group, more votes at the same average never mean a stronger pull. This compares items at
   one moment. A new vote also teaches the group, so it can leave its own item pulled slightly further.
4. A vote touches only its own count, and withdrawing it restores every count exactly. A call that's
   refused changes nothing, and placing a group is never refused and changes no count.
5. Results depend only on the votes that a group has now, or in a family, on the groups and votes that
   the family has now. They don't depend on the order in which those came, or on anything outside. Where
   only one of a family's groups has votes, that group's results are exactly as they'd be alone.
6. One five-star review never outranks hundreds of nearly perfect ones in the default ranking of a
   group or a family, mixed or not. A lucky tiny sample (10 votes or fewer) is pulled down by the group's
   whole weight, and mixing never lists any tiny sample above an item that it would otherwise follow.
7. Where many votes show that a group's items, or a family's groups, are alike, one newcomer's single
   vote doesn't overturn that. README.md says how many it takes, under "Lone votes".
8. A family's ranking, mixed or not, lists each item that has votes in the family once, with the same
   summary as anywhere else. Any one group's items are in the same order as in that group's own ranking.
9. A program that uses the package as README.md shows can be released, with nothing to prove or copy in.

## Other rules

### A group's weight
- A weight is at least one vote. Where the votes can't tell how items differ (one item, one vote each, or
  all votes alike) it's 10 outside a family, and a group with little data leans toward that.
- A group has one weight. If its best sellers are alike and its other items aren't, the weight can jump
  from what suits one kind to what suits the other.
- A few stray votes in tiny samples don't lower a weight, since it's chosen from tempered votes. The tiny
  samples of each size are moved toward the items that have more votes, until their votes scatter at most
  two standard errors more than those items' do. Averages and scores use the real votes.
  - It takes three such items, or in a placed group, one.
  - No more scatter is cut than five votes could cause from across the whole scale. So many tiny samples
    that really differ still lower the weight.
  - For a family's weights, votes are tempered three times: within each group, then across the family,
    and last as whole groups, where a group has 10 votes or fewer in all.
- With many votes each, `item_deviation()` is the standard deviation of the items' averages. With fewer,
  it leans toward the guess that the weight stands for. With one item or one vote each, it's that guess, or
  in a family whose items differ by more than their votes do, the family's figure.

### Scores and bounds
- Among very many items that are alike, a real standout starts slowly, since ten of its votes may be put
  down to luck. Beside 1,000 items that each pass 1% of 10,000 trials, 10 passes in a row score 1%, 20
  score 50% and 100 score 90%. Among few items, the standout lowers the weight instead, so beside five of
  those, 10 passes score 92%.
- A lower bound is the score less 1.645 standard errors, but no further below the item's average than
  a score may be. Within that distance, it's no higher than the 95% confidence limit of the item's
  own votes (Clopper-Pearson, approximated). Above all, it's at most the average after three more worst
  votes.
  - So newcomers start low in any group: one five-star review has a bound of at most 1.16, and nine have
    at most 3.87.
  - A better vote may lower a bound, since one that's far from the rest widens the doubt. Nineteen
    two-star reviews have a bound of 1.86, and with a five-star one added it's 1.84.

### Families
- A group counts for at most 30 items in what its family learns about how votes and items scatter.
- A family's average counts for at least one vote in a placed group's. Where the group's is more than four
  standard errors away, the part of the gap that's closed is at most 16 over the square of that number, or
  if it's more, what ten good votes or one bad one could explain.
- A placed group's weight leans toward what the family shows, in place of 10, and more firmly. Without
  votes, it's just that. If its votes plainly call for another, it jumps to about the weight that it would
  have alone. In its scatter of votes, the family's counts for ten votes. So a small group whose items
  differ far more than its family's do is pulled too hard until it has the votes to show that.
