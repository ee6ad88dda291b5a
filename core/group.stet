// The items that are compared with each other, and their votes.

import ./cohorts { Cohorts, Sum, same_totals_same_cohorts, term }
import ./lone_group { learn }
import ./prior { Prior }
import ./scale { Scale }
import ./score { average, rounds_below, step }
import ./tally { Tally, Votes, max_votes, same_counts_same_tally }

// An item is only here while it has votes, so a vote that's withdrawn leaves no trace.
pub type Group<Item: Key + Copy + Owned> {
  pub readonly scale: Scale,
  pub readonly tallies: Map<Item, Tally>,
  pub readonly votes: Votes,
  pub readonly cohorts: Cohorts,
}
  claim every _, tally in @tallies { tally.scale == @scale and tally.votes > 0 }
  claim @votes == @tallies.values().sum(tally => tally.votes)
  // The running sums never drift from the votes.
  claim every votes: Votes, sum: Sum {
    @cohorts.total(votes, sum) == @tallies.values().sum(tally => term(tally, votes, sum))
  }

pub fn Group.new(scale: Scale) -> Group<Item> {
  Group { scale, tallies: Map(), votes: 0, cohorts: Cohorts.new() }
}

pub fn Group.count(self, item: Item, rating: Int) -> Votes {
  claim result <= @votes
  claim result == 0 or @scale.has(rating)

  @tallies.get(item)?.count(rating) else 0
}

// Adds votes for an item's rating, or takes them away if `change` is negative.
pub fn Group.adjust(edit self, item: Item, rating: Int, change: Int) {
  require @scale.has(rating), -@count(item, rating) <= change <= max_votes - @votes

  claim @scale == old @scale and @votes == old @votes + change
  claim every other: Item {
    every level: Int {
      @count(other, level) - (old self).count(other, level)
        == if other == item and level == rating { change } else { 0 }
    }
  }

  edit tally = @tallies.get_or_insert_by(item, () => Tally.new(@scale))
  @cohorts.adjust(tally, -1)
  tally.adjust(rating, change)
  @cohorts.adjust(tally, 1)
  if tally.votes == 0 { @tallies.swap_remove(item) }
  @votes += change
}

pub fn Group.prior(self) -> Prior {
  require @votes > 0

  claim any _, tally in @tallies { average(tally) <= result.average }
  claim any _, tally in @tallies { average(tally) >= result.average }

  cohorts = @cohorts.in_order()
  prior = learn(cohorts, @scale)

  // `learn` only sees cohorts, so its claims are carried over to their items.
  spec units = prior.average.units - @scale.worst * step
  prove every cohort in cohorts {
    not cohort.is_below(units + 1) or any tally in @tallies.values() { is_below(tally, units + 1) }
  } by {
    some_item_is_like_its_cohort(@tallies.values(), cohort.votes_each, units + 1)
  }

  prove every cohort in cohorts {
    not cohort.reaches(units) or any tally in @tallies.values() { not is_below(tally, units) }
  } by {
    some_item_is_like_its_cohort(@tallies.values(), cohort.votes_each, units)
  }

  prior
}

spec fn is_below(tally: Tally, units: Int) -> Bool {
  rounds_below(tally.exact_points(), tally.votes, units)
}

// Whichever side of a level a cohort's average is on, so is one of its items'.
proof fn some_item_is_like_its_cohort(tallies: [Tally], votes: Votes, units: Int) {
  spec items = tallies.sum(tally => term(tally, votes, :items))
  spec points = tallies.sum(tally => term(tally, votes, :points))

  claim items >= 0 and (items > 0 or points == 0)
  claim if rounds_below(points, items * votes, units) {
    any tally in tallies { is_below(tally, units) }
  }

  claim if items > 0 and not rounds_below(points, items * votes, units) {
    any tally in tallies { not is_below(tally, units) }
  }

  decreases tallies.size

  if tallies.size > 0 {
    some_item_is_like_its_cohort(tallies[..tallies.size - 1], votes, units)
  }
}

// What's learned depends on the counts alone, and not on how they came about.
pub proof fn same_counts_same_prior(a: Group<Text>, b: Group<Text>) {
  require a.scale == b.scale
  require every item: Text, rating: Int { a.count(item, rating) == b.count(item, rating) }

  claim every item: Text { identical(a.tallies.get(item), b.tallies.get(item)) }
  claim a.votes == b.votes and identical(a.cohorts.in_order(), b.cohorts.in_order())
  claim if a.votes > 0 and b.votes > 0 and a.prior() returns first and b.prior() returns second {
    identical(first, second)
  }

  prove every item: Text { identical(a.tallies.get(item), b.tallies.get(item)) } by {
    ours = a.tallies.get(item) else Tally.new(a.scale)
    theirs = b.tallies.get(item) else Tally.new(a.scale)
    prove every rating: Int { ours.count(rating) == theirs.count(rating) }

    same_counts_same_tally(ours, theirs)
  }

  // The same tallies, in any order, add up to the same running sums.
  permutation_of_equal_maps(a.tallies, b.tallies)

  same_totals_same_cohorts(a.cohorts, b.cohorts)
}
