// Keeps a few stray votes from passing for proof that items differ.
//
// The fit takes votes to be normally distributed, but a rare one isn't. Where 1% of trials pass, a
// lone pass is ten standard deviations out, and the fit would drop the weight to explain it.
//
// So before a weight is chosen, the tiny samples of each size are compared with the items that have
// more votes. If their votes lie further out than chance allows, they're all tempered, which moves
// them toward those items. That keeps how well a sample's votes agree with each other, which is the
// real sign that items differ.

import ./batch { Batch }
import ./group_votes { GroupVotes }
import ./scale { Scale }
import ./score { lucky_votes }

// How far tiny samples' scatter may be above what's expected, before it's cut.
const standard_errors = 2.0

// No more scatter is cut than this many votes could cause, from across the whole scale. Beyond
// that, the tiny samples are simply different.
const max_stray_votes = 5.0

// Fewer items than this can't show what's usual for a group.
const fewest_items = 3

// An item counts for at most this many votes in what's usual, so that a best seller doesn't decide
// it.
const max_votes_per_item = 30

// The votes that a group's weight is chosen from.
pub fn temper(real: GroupVotes, scale: Scale, fewest: Int = fewest_items) -> GroupVotes {
  var census = Census.new()
  for batch in real.batches { census.add(batch, batch.votes_each) }
  tempering = census.tempering(scale, fewest)
  GroupVotes.new(real.batches.map(batch => tempering.apply(batch, batch.votes_each)))
}

// The votes that a family's weights are chosen from.
//
// Items are compared within their group, and then across the family, for the groups that have none
// to compare with. Last, a group with few votes in all is a tiny sample among the groups.
pub fn temper_family(real: [GroupVotes], scale: Scale) -> List<GroupVotes> {
  var groups = real.map(group => temper(group, scale))
  temper_together(edit groups, scale, (batch, _) => batch.votes_each)
  temper_together(edit groups, scale, (_, group_votes) => group_votes)
  groups
}

// `size_of` is given a batch and its group's votes, and says what size of sample it's judged as.
fn temper_together(edit groups: [GroupVotes], scale: Scale, size_of: fn(Batch, Int) -> Int) {
  var census = Census.new()
  for group in groups {
    (votes, influence) = (group.votes(), group.influence())
    for batch in group.batches { census.add(batch, size_of(batch, votes), influence) }
  }

  tempering = census.tempering(scale, fewest_items)
  for edit group in groups {
    votes = group.votes()
    group =
      GroupVotes.new(group.batches.map(batch => tempering.apply(batch, size_of(batch, votes))))
  }
}

// Votes, by the size of the sample that they're in. `tiny[0]` has the samples of one vote.
type Census { tiny: [Pile; lucky_votes], larger: Pile, votes: F64 }

fn Census.new() -> Census {
  Census { tiny: [Pile {}; lucky_votes], larger: Pile {}, votes: 0.0 }
}

fn Census.add(edit self, batch: Batch, size: Int, influence: F64 = 1.0) {
  counted = influence * min(1.0, F64(max_votes_per_item) / F64(batch.votes_each))
  pile = Pile {
    items: batch.items,
    votes: counted * F64(batch.votes()),
    average: batch.average,
    scatter: counted * (batch.scatter_within + F64(batch.votes_each) * batch.scatter_between),
  }

  if size <= lucky_votes { @tiny[size - 1].add(pile) } else { @larger.add(pile) }
  @votes += F64(batch.votes())
}

// Works down from the largest size, so that a stray vote in one can't excuse another in the next.
fn Census.tempering(self, scale: Scale, fewest: Int) -> Tempering {
  var cuts = [Cut {}; lucky_votes], excess = 0.0, usual = copy @larger
  for at, pile in reverse @tiny {
    if pile.items == 0 { continue }
    if usual.items >= fewest {
      // The second term is for votes that all agree, which only show that others are rare.
      scatter = pile.scatter_around(usual.average)
      variance = usual.scatter / usual.votes + scatter / @votes
      limit = variance * (pile.votes + standard_errors * (2.0 * pile.votes).sqrt())
      if scatter > limit {
        cuts[at] = Cut { toward: usual.average, fraction: 1.0 - limit / scatter }
        excess += scatter - limit
      }
    }

    cut = cuts[at]
    usual.add(Pile { ..pile, average: cut.moved(pile.average), scatter: cut.left_of(pile.scatter) })
  }

  most = max_stray_votes * F64(scale.span()).powi(2)
  if excess > most {
    for edit cut in cuts { cut.fraction *= most / excess }
  }

  Tempering { cuts, stray_variance: min(excess, most) / @votes }
}

// What's done to the tiny samples of each size, and the scatter that they lose, for each vote in
// all.
type Tempering { cuts: [Cut; lucky_votes], stray_variance: F64 }

fn Tempering.apply(self, batch: Batch, size: Int) -> Batch {
  cut = if size <= lucky_votes { @cuts[size - 1] } else { Cut {} }
  Batch {
    ..batch,
    average: cut.moved(batch.average),
    scatter_within: cut.left_of(batch.scatter_within),
    scatter_between: cut.left_of(batch.scatter_between),
    stray_variance: batch.stray_variance + @stray_variance,
  }
}

// Moves votes toward a level, so that they lose a fraction of their scatter around it.
type Cut { toward: F64 = 0.0, fraction: F64 = 0.0 }

fn Cut.moved(self, average: F64) -> F64 { @toward + (1.0 - @fraction).sqrt() * (average - @toward) }

fn Cut.left_of(self, scatter: F64) -> F64 { (1.0 - @fraction) * scatter }

// Some items' votes. `scatter` is the sum of their squared distances from `average`.
type Pile { items: Int = 0, votes: F64 = 0.0, average: F64 = 0.0, scatter: F64 = 0.0 }

fn Pile.scatter_around(self, level: F64) -> F64 { @scatter + @votes * (@average - level).powi(2) }

fn Pile.add(edit self, other: Pile) {
  votes = @votes + other.votes
  average = @average + (other.average - @average) * (other.votes / votes)
  scatter = @scatter_around(average) + other.scatter_around(average)
  self = Pile { items: @items + other.items, votes, average, scatter }
}
