// The rules that span several calls, but can't be in proved.stet since their proofs read private
// fields.

part of ratings

// Outside a family, results depend only on the votes that a group has now: not on how they got
// there, and not on other groups.
pub proof fn same_votes_same_results(
  a: Ratings<Text, Text>,
  b: Ratings<Text, Text>,
  group: Text,
  item: Text,
) {
  require a.scale == b.scale, every i: Text, r: Int { a.count(group, i, r) == b.count(group, i, r) }
  require a.family_of(group) is none, b.family_of(group) is none

  claim if a.prior(group) returns first and b.prior(group) returns second {
    identical(first, second)
  }

  claim if a.summary(group, item) returns first and b.summary(group, item) returns second {
    first == second
  }

  ours = a.by_group.get(group) else groups.Group<Text>.new(a.scale)
  theirs = b.by_group.get(group) else groups.Group<Text>.new(a.scale)

  groups.same_counts_same_prior(ours, theirs)
}

// Whether the two have the same groups in this family, with the same votes.
pub spec fn have_same_family(a: Ratings<Text, Text>, b: Ratings<Text, Text>, family: Text) -> Bool {
  a.scale == b.scale
    and every g: Text { (a.family_of(g) == family) == (b.family_of(g) == family) }
    and every g: Text, i: Text, r: Int {
      a.family_of(g) != family or a.count(g, i, r) == b.count(g, i, r)
    }
}

// Results in a family depend only on the groups and votes that it has now: not on the order in
// which they came, and not on anything outside it.
pub proof fn same_family_same_results(
  a: Ratings<Text, Text>,
  b: Ratings<Text, Text>,
  family: Text,
  group: Text,
  item: Text,
) {
  require have_same_family(a, b, family), a.family_of(group) == family

  claim if a.family_prior(family) returns first and b.family_prior(family) returns second {
    identical(first, second)
  }

  claim if a.prior(group) returns first and b.prior(group) returns second {
    identical(first, second)
  }

  claim if a.summary(group, item) returns first and b.summary(group, item) returns second {
    first == second
  }

  same_family_same_cohorts(a, b, family)
  same_family_same_group(a, b, family, group)

  // A group's prior is worked out from its own cohorts and what its family learned.
  (ours, theirs) = (a.family_prior(family), b.family_prior(family))
  prove identical(ours, theirs) and b.family_of(group) == family
  (first_prior, second_prior) = (a.prior(group), b.prior(group))
  prove identical(first_prior, second_prior) by { cases a.by_group.has(group) }
}

proof fn same_family_same_group(
  a: Ratings<Text, Text>,
  b: Ratings<Text, Text>,
  family: Text,
  group: Text,
) {
  require have_same_family(a, b, family), a.family_of(group) == family

  claim a.by_group.has(group) == b.by_group.has(group)
  claim if a.by_group.get(group) is some(ours) and b.by_group.get(group) is some(theirs) {
    identical(a.cohorts_of(group), b.cohorts_of(group))
      and every item: Text { identical(ours.tallies.get(item), theirs.tallies.get(item)) }
  }

  ours = a.by_group.get(group) else groups.Group<Text>.new(a.scale)
  theirs = b.by_group.get(group) else groups.Group<Text>.new(a.scale)
  prove every i: Text, r: Int { ours.count(i, r) == theirs.count(i, r) }

  groups.same_counts_same_prior(ours, theirs)
}

proof fn same_family_same_cohorts(a: Ratings<Text, Text>, b: Ratings<Text, Text>, family: Text) {
  require have_same_family(a, b, family)

  claim if a.cohorts_in(family) returns first and b.cohorts_in(family) returns second {
    identical(first, second)
  }

  (first, second) = (a.cohorts_in(family), b.cohorts_in(family))
  (ours, theirs) = (a.voted_groups_in(family), b.voted_groups_in(family))
  prove every group: Text { ours.has(group) == theirs.has(group) } by {
    if a.family_of(group) == family { same_family_same_group(a, b, family, group) }
  }

  prove is_permutation(ours, theirs)
  prove every group in theirs { identical(a.cohorts_of(group), b.cohorts_of(group)) } by {
    same_family_same_group(a, b, family, group)
  }

  // So the two lists have the same cohorts, and only one order of those is sorted.
  permutation_map(ours, theirs, group => a.cohorts_of(group))
  prove identical(
    theirs.map(group => a.cohorts_of(group)),
    theirs.map(group => b.cohorts_of(group)),
  )
  prove is_permutation(first, second)
  groups_can_be_sorted(second)
  permutation_sorted(first, second, (x, y) => x < y)
}

// A placed group's average may be beyond all of its own items', but never all of its family's.
pub proof fn averages_stay_among_items(ratings: Ratings<Text, Text>, family: Text, group: Text) {
  require ratings.family_of(group) == family

  claim if ratings.prior(group) is some(prior) {
    any g, members in ratings.by_group {
      ratings.family_of(g) == family
        and any _, tally in members.tallies { scores.average(tally) <= prior.average }
    }
  }

  claim if ratings.prior(group) is some(prior) {
    any g, members in ratings.by_group {
      ratings.family_of(g) == family
        and any _, tally in members.tallies { scores.average(tally) >= prior.average }
    }
  }

  _ = ratings.prior(group) else return
  _ = ratings.family_prior(family) else return
}
