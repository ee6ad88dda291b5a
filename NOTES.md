# Notes

## Open questions
- **What should a list be ordered by?** The spec wants one five-star review to rank below hundreds
  of nearly perfect ones, and each score to lie between the item's average and its group's. In a
  group of just those two items, the second forces the lone review's *score* to be the higher. So a
  ranking goes by the lower bound unless the caller asks for the score.
- **Should the package know who voted?** The spec only speaks of counts, so it doesn't. The caller
  names the old rating to change or withdraw a vote, and stops people from voting twice.

## Rules that must always hold
1. An adjusted score lies between the item's own average and its group's.
2. Within a group, more votes at the same average never mean a stronger pull.
3. Withdrawing a vote restores every count exactly.
4. One five-star review never outranks hundreds of nearly perfect ones.
5. A vote touches only its own count, and a call that's refused changes nothing.
6. Results depend only on the votes that a group has now, and not on how they got there.
