// The rules that span several calls. This file is only here for its proofs.

import ./core/bound { tenths_up }
import ./core/mixing { mixed_in_turn }
import ./core/ranking { ranks_above_in_family }
import ./core/score { few_votes_are_pulled_in_full, more_votes_pull_less, pull_is_limited }
import ./ratings { Order, Ratings, five_stars, is_listed, votes_listed }

// A vote that was accepted can always be withdrawn, which restores every count.
pub fn add_then_withdraw(
  edit ratings: Ratings<Text, Text>,
  group: Text,
  item: Text,
  rating: Int,
  count: Int,
) {
  claim succeeds
  claim every g: Text, i: Text, r: Int { ratings.count(g, i, r) == (old ratings).count(g, i, r) }
  claim every g: Text { ratings.votes_in(g) == (old ratings).votes_in(g) }

  ratings.add(group, item, rating, count) catch _ { return }
  ratings.withdraw(group, item, rating, count)
}

// A new Ratings accepts all that was saved, and then has every count and placement that the old one
// had.
pub fn save_then_restore(ratings: Ratings<Text, Text>) -> Ratings<Text, Text> {
  claim succeeds
    and every g: Text, i: Text, r: Int { result.count(g, i, r) == ratings.count(g, i, r) }
  claim if succeeds {
    result.scale == ratings.scale and every g: Text { result.family_of(g) == ratings.family_of(g) }
  }

  saved = ratings.counts()
  var restored = Ratings<Text, Text>.new(ratings.scale)
  for at, row in saved {
    invariant every g: Text, i: Text, r: Int {
      restored.count(g, i, r)
        == if is_listed(saved[..at], g, i, r) { ratings.count(g, i, r) } else { 0 }
    }

    invariant restored.scale == ratings.scale and every g: Text { restored.family_of(g) is none }
    invariant every g: Text { restored.votes_in(g) == votes_listed(saved[..at], g) }

    prove votes_listed(saved[..at + 1], row.group) <= votes_listed(saved, row.group)

    restored.add(row.group, row.item, row.rating, row.count)
  }

  restore_placements(ratings, edit restored)
  restored
}

// Placing each saved placement, in a Ratings that has none, puts every group in the family that it
// was in.
fn restore_placements(ratings: Ratings<Text, Text>, edit restored: Ratings<Text, Text>) {
  proved require every g: Text { restored.family_of(g) is none }

  claim every g: Text { restored.family_of(g) == ratings.family_of(g) }
  claim restored.has_votes_of(old restored)

  saved = ratings.placements()
  for at, row in saved {
    invariant every g: Text {
      restored.family_of(g)
        == if saved[..at].any(done => done.group == g) { ratings.family_of(g) } else { none }
    }

    restored.place(row.group, row.family)
  }
}

// Within a group, more votes at the same average never mean a stronger pull.
pub proof fn no_stronger_pull(ratings: Ratings<Text, Text>, group: Text, a: Text, b: Text) {
  claim if ratings.summary(group, a) is some(thin) and ratings.summary(group, b) is some(thick) {
    if thin.average == thick.average and thin.votes <= thick.votes {
      (thick.score - thick.average).abs() <= (thin.score - thin.average).abs()
    }
  }

  prior = ratings.prior(group) else return
  thin = ratings.summary(group, a) else return
  thick = ratings.summary(group, b) else return
  if thin.votes > thick.votes { return }
  more_votes_pull_less(
    thin.average, thin.votes, thick.votes, prior.average, prior.weight, ratings.scale,
  )
}

// A score is never further above the item's average than the scale's span over the whole square
// root of its votes. It's never further below than that, or than ten spans over its votes if that's
// more.
pub proof fn scores_stay_within_reach(ratings: Ratings<Text, Text>, group: Text, item: Text) {
  spec span = (ratings.scale.best - ratings.scale.worst) * 1_000_000_000_000

  claim if ratings.summary(group, item) is some(found) {
    (found.score.units - found.average.units) * found.votes.isqrt() <= span
  }

  claim if ratings.summary(group, item) is some(found) {
    drop = found.average.units - found.score.units
    drop * found.votes.isqrt() <= span or drop * found.votes <= 10 * span
  }

  prior = ratings.prior(group) else return
  found = ratings.summary(group, item) else return
  pull_is_limited(found.average, found.votes, prior.average, prior.weight, ratings.scale)
}

// However lucky ten votes or fewer are, the group's average counts for its whole weight in their
// score, which is only rounded up to the next unit. A lower bound is never above that score.
pub proof fn tiny_samples_are_pulled_down(ratings: Ratings<Text, Text>, group: Text, item: Text) {
  claim if ratings.summary(group, item) is some(thin) and ratings.prior(group) is some(prior) {
    // Both are in thousandths of a vote.
    (ours, theirs) = (1000 * thin.votes, prior.weight.units)
    total = ours * thin.average.units + theirs * prior.average.units
    if thin.votes <= 10 and thin.average >= prior.average {
      0 <= thin.score.units * (ours + theirs) - total < ours + theirs
    }
  }

  prior = ratings.prior(group) else return
  thin = ratings.summary(group, item) else return
  if thin.votes > 10 or thin.average < prior.average { return }
  few_votes_are_pulled_in_full(thin.average, thin.votes, prior.average, prior.weight, ratings.scale)
}

// Ten votes or fewer, however good, have a lower bound below that of a hundred or more votes whose
// average is in the top tenth of the scale, whichever groups they're in.
pub proof fn tiny_samples_lose(
  ratings: Ratings<Text, Text>,
  a_group: Text,
  a: Text,
  b_group: Text,
  b: Text,
) {
  spec top_tenth = tenths_up(ratings.scale, 9)

  claim if ratings.summary(a_group, a) is some(thin)
      and ratings.summary(b_group, b) is some(thick) {
    if thin.votes <= 10 and thick.votes >= 100 and thick.average.units >= top_tenth {
      thin.lower_bound < thick.lower_bound
    }
  }
}

// So the default ranking lists the large sample above the tiny one.
pub proof fn tiny_samples_rank_lower(ratings: Ratings<Text, Text>, group: Text, a: Size, b: Size) {
  spec top_tenth = tenths_up(ratings.scale, 9)

  claim if ratings.ranking(group) returns rows and a < rows.size and b < rows.size {
    (thin, thick) = (rows[a].summary, rows[b].summary)
    if thin.votes <= 10 and thick.votes >= 100 and thick.average.units >= top_tenth { b < a }
  }
}

// The spec's own example, from the votes to the list, with none of the package's arithmetic in its
// terms. Both items are listed, and a lone review is below 100 or more that average 4.6 stars.
pub proof fn one_review_never_outranks_hundreds(
  ratings: Ratings<Text, Text>,
  group: Text,
  lucky: Text,
  loved: Text,
) {
  require ratings.scale == five_stars, ratings.votes_between(group, lucky, 1, 5) == 1
  require ratings.votes_between(group, loved, 1, 5) >= 100
  require 10 * ratings.sum_of_ratings(group, loved)
    >= 46 * ratings.votes_between(group, loved, 1, 5)

  claim if ratings.ranking(group) returns rows {
    rows.find_where(row => row.item == loved) is some(above)
      and rows.find_where(row => row.item == lucky) is some(below)
      and above < below
  }

  // Each is listed because it has a count that isn't 0.
  prove any rating in 1..6 { ratings.count(group, lucky, rating) > 0 }
  prove any rating in 1..6 { ratings.count(group, loved, rating) > 0 }

  rows = ratings.ranking(group)
  above = rows.find_where(row => row.item == loved) else return
  below = rows.find_where(row => row.item == lucky) else return
  prove rows[below].summary.votes == 1

  // The lemma keeps this search short.
  prove rows[above].summary.average >= 4.6 by {
    high_average_survives_rounding(ratings, group, loved)
  }

  tiny_samples_rank_lower(ratings, group, below, above)
}

// A family's default ranking lists a large sample above a tiny one too.
pub proof fn tiny_samples_rank_lower_in_family(
  ratings: Ratings<Text, Text>,
  family: Text,
  a: Size,
  b: Size,
) {
  spec top_tenth = tenths_up(ratings.scale, 9)

  claim if ratings.family_ranking(family) returns rows and a < rows.size and b < rows.size {
    (thin, thick) = (rows[a].summary, rows[b].summary)
    if thin.votes <= 10 and thick.votes >= 100 and thick.average.units >= top_tenth { b < a }
  }
}

// And the spec's example holds in a family, whichever of its groups the two items are in.
pub proof fn one_review_never_outranks_hundreds_in_family(
  ratings: Ratings<Text, Text>,
  family: Text,
  lucky_group: Text,
  lucky: Text,
  loved_group: Text,
  loved: Text,
) {
  require ratings.family_of(lucky_group) == family, ratings.family_of(loved_group) == family
  require ratings.scale == five_stars, ratings.votes_between(lucky_group, lucky, 1, 5) == 1
  require ratings.votes_between(loved_group, loved, 1, 5) >= 100
  require 10 * ratings.sum_of_ratings(loved_group, loved)
    >= 46 * ratings.votes_between(loved_group, loved, 1, 5)

  claim if ratings.family_ranking(family) returns rows {
    rows.find_where(row => row.group == loved_group and row.item == loved) is some(above)
      and rows.find_where(row => row.group == lucky_group and row.item == lucky) is some(below)
      and above < below
  }

  // Each is listed because it has a count that isn't 0.
  prove any rating in 1..6 { ratings.count(lucky_group, lucky, rating) > 0 }
  prove any rating in 1..6 { ratings.count(loved_group, loved, rating) > 0 }

  rows = ratings.family_ranking(family)
  above = rows.find_where(row => row.group == loved_group and row.item == loved) else return
  prove rows[above].summary.votes == ratings.votes_between(loved_group, loved, 1, 5)
  prove rows[above].summary.average >= 4.6 by {
    high_average_survives_rounding(ratings, loved_group, loved)
  }

  // The other item is a tiny sample, so it's lower.
  below = rows.find_where(row => row.group == lucky_group and row.item == lucky) else return
  prove rows[below].summary.votes == 1
  tiny_samples_rank_lower_in_family(ratings, family, below, above)
}

proof fn high_average_survives_rounding(ratings: Ratings<Text, Text>, group: Text, item: Text) {
  require ratings.scale == five_stars
  require 10 * ratings.sum_of_ratings(group, item) >= 46 * ratings.votes_between(group, item, 1, 5)

  claim if ratings.summary(group, item) is some(found) { found.average >= 4.6 }
}

// A family's default ranking is just what the rule for mixing makes of the one that isn't mixed.
pub proof fn default_ranking_is_mixed(ratings: Ratings<Text, Text>, family: Text) {
  claim if ratings.family_ranking(family) returns rows
      and ratings.family_ranking(family, mixed: false) returns unmixed
      and ratings.family_prior(family) is some(usual) {
    identical(rows, mixed_in_turn([], unmixed, usual.average))
  }
}

// Mixing never lists an item with ten votes or fewer above one that it would otherwise follow.
pub proof fn tiny_samples_are_never_lifted(
  ratings: Ratings<Text, Text>,
  family: Text,
  a: Size,
  b: Size,
) {
  claim if ratings.family_ranking(family) returns rows and a < b < rows.size {
    rows[a].summary.votes > 10 or ranks_above_in_family(rows[a], rows[b], :lower_bound)
  }
}

// Two items of a group are in the same order in its family's ranking as in its own.
pub proof fn groups_keep_their_order(
  ratings: Ratings<Text, Text>,
  family: Text,
  group: Text,
  by: Order,
  mixed: Bool,
  a: Size,
  b: Size,
) {
  claim if ratings.family_ranking(family, by, mixed) returns rows
      and ratings.ranking(group, by) returns own
      and a < b < rows.size
      and rows[a].group == group
      and rows[b].group == group {
    own.find_where(row => row.item == rows[a].item) is some(above)
      and own.find_where(row => row.item == rows[b].item) is some(below)
      and above < below
  }

  (rows, own) = (ratings.family_ranking(family, by, mixed), ratings.ranking(group, by))
  if not (a < b < rows.size and rows[a].group == group and rows[b].group == group) { return }
  summarized_items_are_ranked(ratings, group, rows[a].item, by)
  summarized_items_are_ranked(ratings, group, rows[b].item, by)
  prove ranks_above_in_family(rows[a], rows[b], by)
  above = own.find_where(row => row.item == rows[a].item) else return
  below = own.find_where(row => row.item == rows[b].item) else return
  prove own[above].summary == rows[a].summary
  prove own[below].summary == rows[b].summary
}

proof fn summarized_items_are_ranked(
  ratings: Ratings<Text, Text>,
  group: Text,
  item: Text,
  by: Order,
) {
  claim if ratings.summary(group, item) is some(found) and ratings.ranking(group, by) returns rows {
    rows.find_where(row => row.item == item) is some(at) and rows[at].summary == found
  }

  _ = ratings.summary(group, item) else return
  prove any rating in Int(ratings.scale.worst)..ratings.scale.best + 1 {
    ratings.count(group, item, rating) > 0
  }
}
