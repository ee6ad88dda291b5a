// Running star ratings and success rates for many items. Each item's average is pulled toward its
// group's, by as much as the group's votes call for, so that tiny samples don't top the list.

pub module

part parts/claim_terms, parts/family_helpers, proofs/ratings

import ./core/bound { bound_by_own_votes, tenths_up }
import ./core/cohorts { Cohort, groups_can_be_sorted }
import ./core/divided { has_two_camps }
import ./core/family as families
import ./core/group as groups
import ./core/leaning { lean, newcomer }
import ./core/lone_group { learn }
import ./core/mixing
import ./core/placements { Placements }
import ./core/prior as priors
import ./core/ranking as rankings
import ./core/scale as scales
import ./core/score as scores
import ./core/summary as summaries
import ./core/tally as tallies

// One end of a scale, from -1000 to 1000.
pub type Rating = scales.Rating

// The ratings that a vote may give, such as `Scale { worst: 0, best: 10 }`.
pub type Scale = scales.Scale

pub const five_stars: Scale = Scale { worst: 1, best: 5 }

// A failure is 0 and a success is 1, so an average is a success rate.
pub const pass_fail: Scale = Scale { worst: 0, best: 1 }

// The most votes that one group can hold.
pub const max_votes = tallies.max_votes

// An exact decimal with 12 places, in the scale's own units.
pub type Score = scores.Score

// An item's votes, average, adjusted score and lower bound, and whether opinion on it is divided.
pub type Summary = summaries.Summary

// What has been learned about a group, including how many votes its average counts for.
pub type Prior = priors.Prior
pub type Weight = scores.Weight

// What has been learned about a family, including its average and how much its groups differ.
pub type FamilyPrior = families.FamilyPrior

// What a ranking goes by, and one of its rows.
pub type Order = rankings.Order
pub type Ranked<Item: Owned> = rankings.Ranked<Item>
pub type RankedInFamily<Group: Owned, Item: Owned> = rankings.RankedInFamily<Group, Item>

// How many of an item's votes give one rating.
pub data Count<Group: Owned, Item: Owned> { group: Group, item: Item, rating: Int, count: Int }

// Which family a group is in.
pub data Placement<Group: Owned> { group: Group, family: Group }

// Why a call was refused. A refused call changes nothing.
pub type Refusal = off_scale(Int) | negative_count(Int) | no_such_vote | too_many_votes

pub Refusal is Shown {
  fn text(self) -> Text {
    match self {
      :off_scale(rating) => "the rating {rating} isn't on the scale"
      :negative_count(count) => "a count of votes can't be {count}"
      :no_such_vote => "the item doesn't have that many votes with that rating"
      :too_many_votes => "a group can't hold more than {max_votes.with_commas()} votes"
    }
  }
}

// The votes for any number of items, on one scale. An item is named by its group's key and its own,
// so the same key in two groups names two items.
pub type Ratings<Group: Key + Copy + Owned, Item: Key + Copy + Owned> {
  pub readonly scale: Scale,
  by_group: Map<Group, groups.Group<Item>>,
  placed: Placements<Group>,
}
  claim every _, members in @by_group { members.scale == @scale and members.votes > 0 }

pub fn Ratings.new(scale: Scale) -> Ratings<Group, Item> {
  claim result.scale == scale and every group: Group { result.votes_in(group) == 0 }
  claim every group: Group { result.family_of(group) is none }

  Ratings { scale, by_group: Map(), placed: Placements.new() }
}

// Records a vote, or `count` votes with the same rating.
pub fn Ratings.add(edit self, group: Group, item: Item, rating: Int, count: Int = 1) fails Refusal {
  claim succeeds == (@scale.has(rating) and 0 <= count <= max_votes - (old self).votes_in(group))
  claim if fails {
    identical(self, old self)
  } else {
    @differs_by(old self, group, item, rating, count)
  }

  @check(rating, count)
  if count > max_votes - @votes_in(group) { fail :too_many_votes }
  @adjust(group, item, rating, count)
}

// Takes back a vote that gave this rating, or `count` of them.
pub fn Ratings.withdraw(edit self, group: Group, item: Item, rating: Int, count: Int = 1)
    fails Refusal {
  claim succeeds == (@scale.has(rating) and 0 <= count <= (old self).count(group, item, rating))
  claim if fails {
    identical(self, old self)
  } else {
    @differs_by(old self, group, item, rating, -count)
  }

  @check(rating, count)
  if count > @count(group, item, rating) { fail :no_such_vote }
  @adjust(group, item, rating, -count)
}

// Changes one vote's rating.
pub fn Ratings.change(edit self, group: Group, item: Item, from: Int, to: Int) fails Refusal {
  claim succeeds == (@scale.has(to) and (old self).count(group, item, from) > 0)
  claim if fails { identical(self, old self) }
  claim @scale == old @scale and every g: Group { @votes_in(g) == (old self).votes_in(g) }
  claim every g: Group { @family_of(g) == (old self).family_of(g) }
  claim if succeeds {
    every g: Group, i: Item, r: Int {
      @count(g, i, r) + (if g == group and i == item and r == from { 1 } else { 0 })
        == (old self).count(g, i, r) + (if g == group and i == item and r == to { 1 } else { 0 })
    }
  }

  @check(to, 1)  // This comes first, or a bad new rating would lose the old vote.
  @withdraw(group, item, from)
  @adjust(group, item, to, 1)
}

// How many of an item's votes give this rating.
pub fn Ratings.count(self, group: Group, item: Item, rating: Int) -> Int {
  @by_group.get(group)?.count(item, rating) else 0
}

// How many votes a group's items have in all.
pub fn Ratings.votes_in(self, group: Group) -> Int { @by_group.get(group)?.votes else 0 }

// Every count that isn't 0, in no particular order. These and the `placements` are all that has to
// be saved, since passing each to `add` or `place` on a new Ratings gives exactly the same results.
pub fn Ratings.counts(self) -> List<Count<Group, Item>> {
  claim @agrees_with(result)
  claim every g: Group, i: Item, r: Int { is_listed(result, g, i, r) == (@count(g, i, r) > 0) }
  claim every g: Group { votes_listed(result, g) == @votes_in(g) }

  // Each loop's invariants are those three claims, for the part that's been listed so far.
  var counts = List<Count<Group, Item>>()
  for group, members in @by_group {
    invariant @agrees_with(counts)
    invariant every g: Group, i: Item, r: Int {
      is_listed(counts, g, i, r) == (@count(g, i, r) > 0 and not _rest.has(g))
    }

    invariant every g: Group {
      votes_listed(counts, g) == if _rest.has(g) { 0 } else { @votes_in(g) }
    }

    spec before_group = counts
    for item, tally in members.tallies {
      invariant @agrees_with(counts)
      invariant every g: Group, i: Item, r: Int {
        is_new = g == group and not _rest.has(i) and @count(g, i, r) > 0
        is_listed(counts, g, i, r) == (is_new or is_listed(before_group, g, i, r))
      }

      invariant every g: Group {
        done = members.votes - _rest.entry_list().sum(left => left.value.votes)
        votes_listed(counts, g) - votes_listed(before_group, g) == if g == group { done } else { 0 }
      }

      proof tallies.totals_match_counts(tally)
      spec before_item = counts
      for rating in Int(@scale.worst)..@scale.best + 1 {
        invariant @agrees_with(counts)
        invariant every g: Group, i: Item, r: Int {
          is_new = g == group and i == item and r < rating and @count(g, i, r) > 0
          is_listed(counts, g, i, r) == (is_new or is_listed(before_item, g, i, r))
        }

        invariant every g: Group {
          done = range_list(@scale.worst, rating).sum(r => tally.count(r))
          votes_listed(counts, g) - votes_listed(before_item, g)
            == if g == group { done } else { 0 }
        }

        count = tally.count(rating)
        if count > 0 { counts.push(Count { group, item, rating, count }) }
      }
    }
  }

  counts
}

// Puts a group in a family, and takes it out of any other. It needn't have votes yet. A family may
// have the same key as a group, and they're still unrelated.
pub fn Ratings.place(edit self, group: Group, family: Group) {
  claim @has_votes_of(old self)
  claim @family_of(group) == family
  claim every other: Group {
    other == group or @family_of(other) == (old self).family_of(other)
  }

  @placed.place(group, family)
}

// Takes a group out of its family, if it's in one.
pub fn Ratings.take_out(edit self, group: Group) {
  claim @has_votes_of(old self)
  claim @family_of(group) is none
  claim every other: Group {
    other == group or @family_of(other) == (old self).family_of(other)
  }

  @placed.take_out(group)
}

pub fn Ratings.family_of(self, group: Group) -> Group? { @placed.families.get(group) }

// Each group that's in a family, once, in no particular order.
pub fn Ratings.placements(self) -> List<Placement<Group>> {
  claim result.all_distinct(row => row.group)
  claim every row in result { @family_of(row.group) == row.family }
  claim every group: Group {
    @family_of(group) is none or any row in result { row.group == group }
  }

  @placed.families.map((group, family) => Placement { group, family })
}

// What has been learned about a family, or none if its groups have no votes.
pub fn Ratings.family_prior(self, family: Group) -> FamilyPrior? {
  claim (result is none)
    == every group: Group { @family_of(group) != family or @votes_in(group) == 0 }
  claim if result is some(found) { scores.is_on_scale(found.average, @scale) }
  claim if result is some(found) { found.groups == @voted_groups_in(family).size }

  // Its average is never beyond all of those that its groups would have alone.
  claim if result is some(found) {
    any group: Group {
      @family_of(group) == family
        and @prior_alone(group) is some(own)
        and own.average <= found.average
    }
  }

  claim if result is some(found) {
    any group: Group {
      @family_of(group) == family
        and @prior_alone(group) is some(own)
        and own.average >= found.average
    }
  }

  voted = @cohorts_in(family)
  if voted.is_empty() { return none }
  learned = families.learn_family(voted, @scale)

  spec names = @voted_groups_in(family)
  prove every cohorts in voted {
    every group in names {
      if @cohorts_of(group) returns ours and learn(cohorts, @scale) returns own {
        if identical(ours, cohorts) { @prior_alone(group)?.average == own.average }
      }
    }
  }

  prove any group in names {
    @prior_alone(group) is some(own) and own.average <= learned.average
  }

  prove any group in names {
    @prior_alone(group) is some(own) and own.average >= learned.average
  }

  learned
}

// What has been learned about a group, with its family's help if it's in one. A group without votes
// has what its family expects of a newcomer, or none if there's no family with votes.
pub fn Ratings.prior(self, group: Group) -> Prior? {
  claim @votes_in(group) == 0 or result is not none
  claim if result is some(found) { scores.is_on_scale(found.average, @scale) }
  claim if @family_of(group) is none { identical(result, @prior_alone(group)) }
  claim if @family_of(group) is some(family) and @votes_in(group) == 0 {
    result?.average == @family_prior(family)?.average
  }

  // A placed group's average lies between the one that it would have alone and its family's.
  claim if @family_of(group) is some(family) and @votes_in(group) > 0 {
    result is some(found)
      and @prior_alone(group) is some(own)
      and @family_prior(family) is some(usual)
      and min(own.average, usual.average) <= found.average <= max(own.average, usual.average)
  }

  // Where no other group in its family has votes, it's exactly as it would be alone.
  claim if @votes_in(group) > 0 and every other: Group {
    other == group or @family_of(other) != @family_of(group) or @votes_in(other) == 0
  } {
    identical(result, @prior_alone(group))
  }

  family = @family_of(group) else return @prior_alone(group)
  learned = try @family_prior(family)
  if not @by_group.has(group) { return newcomer(learned) }

  spec names = @voted_groups_in(family)
  prove names.has(group)
  prove names.size == 1 or names[0] != names[1] and names.has(names[0]) and names.has(names[1])

  lean(@cohorts_of(group), learned, @scale)
}

// An item's scores as of the latest vote, or none if it has no votes.
pub fn Ratings.summary(self, group: Group, item: Item) -> Summary? {
  claim every rating: Int { @count(group, item, rating) == 0 or result is not none }
  claim if result is some(found) {
    found.average <= found.score <= found.group_average
      or found.group_average <= found.score <= found.average
  }

  // The votes and their average are those of the item's counts, to the nearest unit.
  claim if result is some(found) {
    found.votes > 0 and found.votes == @votes_between(group, item, @scale.worst, @scale.best)
  }

  claim if result is some(found) {
    exact = @sum_of_ratings(group, item) * scores.step
    2 * (found.average.units * found.votes - exact).abs() <= found.votes
  }

  claim if result is some(found) { found.group_average == @prior(group)?.average }
  claim if result is some(found) {
    scores.is_on_scale(found.lower_bound, @scale)
      and found.lower_bound <= min(found.score, found.average)
  }

  claim if result is some(found) {
    found.is_divided == has_two_camps(@by_group[group].tallies[item])
  }

  claim if result is some(found) {
    found.lower_bound <= bound_by_own_votes(@by_group[group].tallies[item])
  }

  // In any group or family, only a large sample gets near the top of the scale.
  claim if result is some(found) and found.votes <= 10 {
    found.lower_bound.units < tenths_up(@scale, 8)
  }

  claim if result is some(found)
      and found.votes >= 100
      and found.average.units >= tenths_up(@scale, 9) {
    found.lower_bound.units >= tenths_up(@scale, 8)
  }

  members = try @by_group.get(group)
  tally = try members.tallies.get(item)

  prove every rating: Int { @count(group, item, rating) == tally.count(rating) }
  prove @votes_between(group, item, @scale.worst, @scale.best)
    == tally.votes_between(@scale.worst, @scale.best)
  prove @sum_of_ratings(group, item) == tally.sum_of_ratings(@scale.best)
  proof tallies.totals_match_counts(tally)

  summaries.summarize(tally, try @prior(group))
}

// Every item of a group that has votes, best first. It learns from the group just once, so it's
// much faster than a `summary` of each item.
//
// The lower bound keeps tiny samples off the top. By `:score`, a newcomer starts near the group's
// average, which may be above a well-established item.
pub fn Ratings.ranking<Group: Key + Copy + Owned, Item: Key + Copy + Owned + Ordered>(
  self,
  group: Group,
  by: Order = :lower_bound,
) -> List<Ranked<Item>> {
  claim result.is_empty() == (@votes_in(group) == 0)

  // Each item that has votes is listed once, with its own summary, and nothing else is.
  claim result.all_distinct(row => row.item)
  claim every item: Item, rating: Int {
    if @count(group, item, rating) > 0 {
      any row in result { row.item == item }
    }
  }

  claim every row in result { @summary(group, row.item) == row.summary }
  claim every later in 0..result.size {
    every earlier in 0..later { rankings.ranks_above(result[earlier], result[later], by) }
  }

  // Outside a family, the group's average is never beyond all of its items'.
  claim if @family_of(group) is none and not result.is_empty() {
    any row in result { row.summary.average <= row.summary.group_average }
  }

  claim if @family_of(group) is none and not result.is_empty() {
    any row in result { row.summary.average >= row.summary.group_average }
  }

  members = @by_group.get(group) else return []
  prior = @prior(group) else panic("a group that has votes has a prior")

  prove if @family_of(group) is none {
    any _, tally in members.tallies { scores.average(tally) <= prior.average }
  }

  prove if @family_of(group) is none {
    any _, tally in members.tallies { scores.average(tally) >= prior.average }
  }

  rankings.rank(members, prior, by)
}

// Every item that has votes in a family's groups, best first. It learns from the family just once,
// so it's much faster than a `ranking` of each group.
//
// By lower bound, it mixes the groups a little unless `mixed` is false: after three rows of one
// group, the best item left in any other comes next, if it has more than 10 votes and scores at
// least the family's average.
pub fn Ratings.family_ranking<Group: Key + Copy + Owned + Ordered, Item: Key + Copy + Owned + Ordered>(
  self,
  family: Group,
  by: Order = :lower_bound,
  mixed: Bool = true,
) -> List<RankedInFamily<Group, Item>> {
  // Each item that has votes in the family is listed once, with its own summary, and nothing else
  // is.
  claim result.all_distinct(row => (row.group, row.item))
  claim every group: Group, item: Item, rating: Int {
    if @family_of(group) == family and @count(group, item, rating) > 0 {
      any row in result { row.group == group and row.item == item }
    }
  }

  claim every row in result {
    @family_of(row.group) == family and @summary(row.group, row.item) == row.summary
  }

  claim if by == :score or not mixed {
    every later in 0..result.size {
      every earlier in 0..later {
        rankings.ranks_above_in_family(result[earlier], result[later], by)
      }
    }
  }

  // Mixing lifts a row only past other groups' rows, and only if it has more than 10 votes and
  // scores the family's average or more.
  claim if by == :lower_bound and @family_prior(family) is some(usual) {
    every later in 0..result.size {
      every earlier in 0..later {
        mixing.may_precede(result[earlier], result[later], usual.average)
      }
    }
  }

  claim if @family_prior(family) is some(usual)
      and @sorted_rows(family, usual, by) returns unmixed {
    identical(
      result,
      if mixed and by == :lower_bound {
        mixing.mixed_in_turn([], unmixed, usual.average)
      } else {
        unmixed
      },
    )
  }

  learned = @family_prior(family) else return []
  rows = @sorted_rows(family, learned, by)
  if mixed and by == :lower_bound { mixing.mix(rows, learned.average) } else { rows }
}

fn Ratings.check(self, rating: Int, count: Int) fails Refusal {
  if not @scale.has(rating) { fail :off_scale(rating) }
  if count < 0 { fail :negative_count(count) }
}

fn Ratings.adjust(edit self, group: Group, item: Item, rating: Int, change: Int) {
  claim @differs_by(old self, group, item, rating, change)

  edit members = @by_group.get_or_insert_by(group, () => groups.Group<Item>.new(@scale))
  members.adjust(item, rating, change)
  if members.votes == 0 { @by_group.swap_remove(group) }
}

// What a group would learn in no family.
fn Ratings.prior_alone(self, group: Group) -> Prior? { @by_group.get(group)?.prior() }
