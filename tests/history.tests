// Runs generated histories through the public calls, and compares them with a plain list of votes.

import ratings { Ratings }
import ./history_helpers { TriedLevel, Vote, thumbs }

type ItemKey = Int where 0 <= it <= 2
type TriedVote = Vote<Bool, ItemKey, TriedLevel>
type VoteStep = add(TriedVote) | withdraw(TriedVote) | change(TriedVote, TriedLevel)

test "results depend only on the votes that stand" (first: List<TriedVote>, steps: List<VoteStep>) {
  var running = Ratings<Bool, Int>.new(thumbs), standing = List<TriedVote>()
  for vote in first { apply(:add(vote), edit running, edit standing) }
  for step in steps { apply(step, edit running, edit standing) }

  for group in [false, true] {
    var fresh = Ratings<Bool, Int>.new(thumbs)
    for vote in reverse standing {
      if vote.group == group { fresh.add(group, vote.item, vote.rating) }
    }

    expect running.prior(group) == fresh.prior(group)
    expect running.ranking(group) == fresh.ranking(group)
  }
}

fn apply(step: VoteStep, edit running: Ratings<Bool, Int>, edit standing: List<TriedVote>) {
  match step {
    :add(vote) => if vote.rating == 2 {
      expect running.add(vote.group, vote.item, vote.rating) fails :off_scale(2)
    } else {
      running.add(vote.group, vote.item, vote.rating)
      standing.push(vote)
    }
    :withdraw(vote) => if standing.find(vote) is some(at) {
      running.withdraw(vote.group, vote.item, vote.rating)
      _ = standing.remove(at)
    } else {
      expect running.withdraw(vote.group, vote.item, vote.rating) fails _
    }
    :change(vote, to) => if to != 2 and standing.find(vote) is some(at) {
      running.change(vote.group, vote.item, vote.rating, to)
      standing[at].rating = to
    } else {
      expect running.change(vote.group, vote.item, vote.rating, to) fails _
    }
  }
}

test "a ranking has each item once, with its own summary" (votes: List<TriedVote>) {
  var running = Ratings<Bool, Int>.new(thumbs), standing = List<TriedVote>()
  for vote in votes {
    apply(:add(TriedVote { ..vote, group: true }), edit running, edit standing)
  }

  rows = running.ranking(true, by: each(:lower_bound, :score))
  expect rows.map(row => row.item).sorted()
    == Set.of(standing.map(vote => Int(vote.item))).keys().sorted()
  for row in rows {
    own = standing.filter(vote => vote.item == row.item)
    expect row.summary == running.summary(true, row.item)
    expect row.summary.votes == own.size
    expect row.summary.average
      == ratings.Score.from_ratio(own.sum(vote => vote.rating), own.size, :half_even)
  }
}

test "saved counts restore the same results" (votes: List<TriedVote>) {
  var running = Ratings<Bool, Int>.new(thumbs), standing = List<TriedVote>()
  for vote in votes { apply(:add(vote), edit running, edit standing) }

  var restored = Ratings<Bool, Int>.new(thumbs)
  for saved in running.counts() {
    restored.add(saved.group, saved.item, saved.rating, saved.count)
  }

  for group in [false, true] { expect restored.ranking(group) == running.ranking(group) }
}
