// The terms that the public calls' claims are written in. None of them ever runs.

part of ratings

// Whether one count and its group's total have moved by `change` since `before`, and nothing else
// has.
pub spec fn Ratings.differs_by(
  self,
  before: Ratings<Group, Item>,
  group: Group,
  item: Item,
  rating: Int,
  change: Int,
) -> Bool {
  @scale == before.scale
    and every g: Group { @family_of(g) == before.family_of(g) }
    and every g: Group {
      @votes_in(g) - before.votes_in(g) == if g == group { change } else { 0 }
    }
    and every g: Group, i: Item, r: Int {
      @count(g, i, r) - before.count(g, i, r)
        == if g == group and i == item and r == rating { change } else { 0 }
    }
}

// Whether the two have the same scale, counts and totals, however their groups are placed.
pub spec fn Ratings.has_votes_of(self, other: Ratings<Group, Item>) -> Bool {
  @scale == other.scale
    and every g: Group { @votes_in(g) == other.votes_in(g) }
    and every g: Group, i: Item, r: Int { @count(g, i, r) == other.count(g, i, r) }
}

// How many of an item's votes give a rating from `low` to `high`, inclusive.
pub spec fn Ratings.votes_between(
  self,
  group: Group,
  item: Item,
  low: Rating,
  high: Rating,
) -> Int {
  range_list(low, high + 1).sum(rating => @count(group, item, rating))
}

// The total of the ratings that an item's votes give.
pub spec fn Ratings.sum_of_ratings(self, group: Group, item: Item) -> Int {
  range_list(@scale.worst, @scale.best + 1).sum(rating => rating * @count(group, item, rating))
}

// Whether each row gives a true count that isn't 0, and no two are for the same item and rating.
pub spec fn Ratings.agrees_with(self, counts: [Count<Group, Item>]) -> Bool {
  counts.all_distinct(row => (row.group, row.item, row.rating)) and every row in counts {
    0 < row.count and row.count == @count(row.group, row.item, row.rating)
  }
}

// Whether there's a row for this item and rating.
pub spec fn is_listed<Group: Key + Copy + Owned, Item: Key + Copy + Owned>(
  counts: [Count<Group, Item>],
  group: Group,
  item: Item,
  rating: Int,
) -> Bool {
  any row in counts {
    row.group == group and row.item == item and row.rating == rating
  }
}

// How many votes the rows give a group in all.
pub spec fn votes_listed<Group: Key + Copy + Owned, Item: Key + Copy + Owned>(
  counts: [Count<Group, Item>],
  group: Group,
) -> Int {
  counts.sum(row => if row.group == group { row.count } else { 0 })
}
