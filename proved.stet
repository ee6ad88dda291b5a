// The rules that span several calls. This file is only here for its proofs.

import ./core/score { more_votes_pull_less }
import ./ratings { Ratings }

// A vote that was accepted can always be withdrawn, which restores every count.
pub fn add_then_withdraw(
  edit ratings: Ratings<Text, Text>,
  group: Text,
  item: Text,
  rating: Int,
  count: Int,
) {
  claim succeeds
  claim every g: Text, i: Text, r: Int { ratings.count(g, i, r) == (old ratings).count(g, i, r) }

  ratings.add(group, item, rating, count) catch _ { return }
  ratings.withdraw(group, item, rating, count)
}

// Within a group, more votes at the same average never mean a stronger pull.
pub proof fn no_stronger_pull(ratings: Ratings<Text, Text>, group: Text, a: Text, b: Text) {
  claim if ratings.summary(group, a) is some(thin) and ratings.summary(group, b) is some(thick) {
    if thin.average == thick.average and thin.votes <= thick.votes { thick.pull() <= thin.pull() }
  }

  prior = ratings.prior(group) else return
  thin = ratings.summary(group, a) else return
  thick = ratings.summary(group, b) else return
  if thin.votes > thick.votes { return }
  more_votes_pull_less(
    thin.average, thin.votes, thick.votes, prior.average, prior.weight, ratings.scale,
  )
}
