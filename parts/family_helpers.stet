// Gathers a family's groups, to learn from them and to rank their items.

part of ratings

// The cohorts of each of a family's groups that has votes. The order is fixed so that sums of
// floats don't depend on the order in which the groups came.
fn Ratings.cohorts_in(self, family: Group) -> List<List<Cohort>> {
  spec names = @voted_groups_in(family)

  claim result.size == names.size and result.sorted((a, b) => a < b)
  claim every group in names { @cohorts_of(group) returns _ }
  claim is_permutation(result, names.map(group => @cohorts_of(group)))
  claim every cohorts in result {
    any group in names {
      @cohorts_of(group) returns _ and identical(@cohorts_of(group), cohorts)
    }
  }

  var voted = @voted_groups_in(family).map(group => @cohorts_of(group))
  proof groups_can_be_sorted(voted)
  voted.sort_with((a, b) => a < b)
  voted
}

// What learning reads of a group, which is empty if it has no votes.
fn Ratings.cohorts_of(self, group: Group) -> List<Cohort> {
  @by_group.get(group)?.cohorts.in_order() else []
}

fn Ratings.voted_groups_in(self, family: Group) -> List<Group> {
  claim result.all_distinct(group => group)
  claim every group: Group {
    result.has(group) == (@family_of(group) == family and @by_group.has(group))
  }

  @placed.groups_in(family).filter(group => @by_group.has(group))
}

// A family's ranking before it's mixed, given what the family has learned.
//
// Here and in `rows_of`, `learned` is always the family's own prior. That's a condition of the
// claims that need it, since a `require` would learn the family again, and each program that uses
// the package would have to prove a `proved require` before it could be released.
fn Ratings.sorted_rows<Group: Key + Copy + Owned + Ordered, Item: Key + Copy + Owned + Ordered>(
  self,
  family: Group,
  learned: FamilyPrior,
  by: Order,
) -> List<RankedInFamily<Group, Item>> {
  claim result.all_distinct(row => (row.group, row.item))
  claim every group: Group, item: Item, rating: Int {
    if @family_of(group) == family and @count(group, item, rating) > 0 {
      any row in result { row.group == group and row.item == item }
    }
  }

  claim every row in result { @family_of(row.group) == family }
  claim if identical(@family_prior(family), some(learned)) {
    every row in result { @summary(row.group, row.item) == row.summary }
  }

  claim every later in 0..result.size {
    every earlier in 0..later {
      rankings.ranks_above_in_family(result[earlier], result[later], by)
    }
  }

  names = @voted_groups_in(family)
  var rows = List<RankedInFamily<Group, Item>>()
  for at, group in names {
    invariant every done in names[..at] {
      every item, _ in @by_group[done].tallies {
        any row in rows { row.group == done and row.item == item }
      }
    }

    invariant every row in rows { names[..at].has(row.group) }
    invariant if identical(@family_prior(family), some(learned)) {
      every row in rows { @summary(row.group, row.item) == row.summary }
    }

    rows.append(@rows_of(group, learned))
  }

  prove every group: Group, item: Item, rating: Int {
    if @family_of(group) == family and @count(group, item, rating) > 0 {
      any row in rows { row.group == group and row.item == item }
    }
  } by {
    prove names.has(group) and @by_group[group].tallies.has(item)
  }

  rankings.sort_family(edit rows, by)
  rows
}

// A group's part of its family's ranking, in no order, given what the family has learned.
fn Ratings.rows_of(self, group: Group, learned: FamilyPrior) -> List<RankedInFamily<Group, Item>> {
  require @by_group.has(group)

  claim result.all_distinct(row => row.item)
  claim every item, _ in @by_group[group].tallies {
    any row in result { row.item == item }
  }

  claim every row in result { row.group == group }

  // The condition always holds, and `sorted_rows` says why it's written as one.
  claim if @family_of(group) is some(family) and identical(@family_prior(family), some(learned)) {
    every row in result { @summary(group, row.item) == row.summary }
  }

  prior = lean(@cohorts_of(group), learned, @scale)
  @by_group[group].tallies.map((item, tally) => RankedInFamily {
    group,
    item,
    summary: summaries.summarize(tally, prior),
  })
}
