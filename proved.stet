// The rules that span several calls. This file is only here for its proofs.

import ./ratings { Ratings }

// A vote that was accepted can always be withdrawn, which restores every count.
pub fn add_then_withdraw(
  edit ratings: Ratings<Text, Text>,
  group: Text,
  item: Text,
  rating: Int,
  count: Int,
) {
  claim succeeds
  claim every g: Text, i: Text, r: Int { ratings.count(g, i, r) == (old ratings).count(g, i, r) }

  ratings.add(group, item, rating, count) catch _ { return }
  ratings.withdraw(group, item, rating, count)
}
