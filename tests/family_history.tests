// Results in a family have to be the same to the last place, however its groups and votes came.

import random
import ratings { FamilyPrior, Prior, RankedInFamily, Ratings }
import ./history_helpers { Level, Vote, thumbs }
import ./shop_helpers { drawn_family }

type Results = (FamilyPrior?, List<RankedInFamily<Int, Int>>, List<Prior?>)

fn results(all: Ratings<Int, Int>, family: Int) -> Results {
  (all.family_prior(family), all.family_ranking(family), [0, 1, 2].map(group => all.prior(group)))
}

test "a large family's results survive saving, undoing and outside votes" {
  set_time_limit(120s)
  var (trials, _) = drawn_family(seed: 4, group_size: each(1, 2, 5), lowest: 0.7, highest: 0.8)
  before = results(trials, 0)

  var rng = random.new(1), counts = trials.counts(), placements = trials.placements()
  rng.shuffle(edit counts)
  rng.shuffle(edit placements)
  var restored = Ratings<Int, Int>.new(trials.scale)
  for row in counts { restored.add(row.group, row.item, row.rating, row.count) }
  for row in placements { restored.place(row.group, row.family) }
  expect results(restored, 0) == before

  trials.add(1, -1, 0)
  expect results(trials, 0) != before
  trials.withdraw(1, -1, 0)
  expect results(trials, 0) == before

  for family in [1, 0] { trials.place(2, family) }
  expect results(trials, 0) == before

  trials.place(-1, 1)
  for outside in [-1, -2] { trials.add(outside, 0, 0, count: 500) }
  expect results(trials, 0) == before
}

type Name = Int where 0 <= it <= 3
type FamilyVote = Vote<Name, Name, Level>
type FamilyStep = add(FamilyVote) | withdraw(Size) | place(Name, Bool) | take_out(Name)

test "a family's results depend only on its groups and votes" (
  first: List<FamilyVote>,
  steps: List<FamilyStep>,
) {
  var running = Ratings<Int, Int>.new(thumbs), standing = List<FamilyVote>(), members = Set<Int>()
  for step in [0, 1, 2].map(group => FamilyStep.place(group, true))
      + first.map(vote => FamilyStep.add(vote))
      + steps {
    match step {
      :add(vote) => {
        running.add(vote.group, vote.item, vote.rating)
        standing.push(vote)
      }
      :withdraw(at) => if not standing.is_empty() {
        vote = standing.remove(at % standing.size)
        running.withdraw(vote.group, vote.item, vote.rating)
      }
      :place(group, is_ours) => {
        running.place(group, if is_ours { 0 } else { 1 })
        if is_ours { members.add(group) } else { members.swap_remove(group) }
      }
      :take_out(group) => {
        running.take_out(group)
        members.swap_remove(group)
      }
    }
  }

  var fresh = Ratings<Int, Int>.new(thumbs)
  standing.retain(vote => members.has(vote.group))
  for vote in reverse standing { fresh.add(vote.group, vote.item, vote.rating) }
  for group in members.keys().sorted() { fresh.place(group, 0) }
  expect running.family_prior(0) == fresh.family_prior(0)
  for group in members { expect running.prior(group) == fresh.prior(group) }

  rows = running.family_ranking(0)
  expect rows == fresh.family_ranking(0)
  expect rows.size == Set.of(standing.map(vote => (vote.group, vote.item))).size
  for row in rows { expect row.summary == running.summary(row.group, row.item) }
}
