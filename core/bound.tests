import random
import ./tally_helpers { drawn_tally, learned_from, tally_of }

const typical = Prior { average: 4, weight: 20, vote_deviation: 1.0, evidence: 4.0 }

test "with plenty of votes, the bound is 1.645 standard errors below the score" {
  // The score is 4, and its variance is 1 / 100 + 0.2² / 2.
  doubtful = Prior { ..typical, evidence: 2.0 }
  expect lower_bound(tally_of([0, 0, 40, 0, 40]), doubtful).round(4, :half_even) == 3.7151

  // Here that would be 3.7674, which is more than the item's own votes support.
  expect lower_bound(tally_of([0, 0, 40, 0, 40]), typical).round(4, :half_even) == 3.7561
}

test "a perfect group can't vouch for a few perfect votes" {
  perfect = Prior { average: 5, weight: 1000, vote_deviation: 0.0, evidence: 1e6 }
  expect lower_bound(tally_of([0, 0, 0, 0, 1]), perfect).round(4, :half_even) == 1.1605
  expect lower_bound(tally_of([0, 0, 0, 0, 9]), perfect).round(4, :half_even) == 3.8732

  // This is the average after three more one-star votes.
  expect lower_bound(tally_of([0, 0, 0, 0, 997]), perfect) == 4.988
}

test "the limit on a success rate is close to the exact Clopper-Pearson one" {
  (wins, losses, exact) = each((70, 30, 0.61578), (6, 194, 0.01314), (970, 30, 0.95953))
  expect F64(confidence_limit(tally_of([losses, wins], worst: 0))).is_near(exact, 0.00002)
}

test "a poor group can't sink many good votes" {
  poor = Prior { ..typical, average: 1.5, weight: 1_000_000 }
  expect lower_bound(tally_of([0, 0, 0, 40, 360]), poor) == 4.7
}

expect lower_bound(tally_of([1, 0, 0, 0, 0]), typical) == 1

test "about 95% or more of simulated items are at least as good as their bound" {
  best = each(1, 4)
  items = each(2, 10, 200)
  (lowest, highest) = each((0.1, 0.9), (0.45, 0.55), (0.8, 1.0), (0.0, 0.1))
  var rng = random.new(7), covered = 0
  for _ in 0..2000 / items {
    qualities = List.filled_by(items, _ => lowest + (highest - lowest) * rng.float())
    tallies = qualities.map(quality => {
      votes = 1 << rng.below(9)
      drawn_tally(edit rng, votes, quality, best)
    })

    prior = learned_from(tallies)
    for at, tally in tallies {
      if F64(lower_bound(tally, prior)) <= qualities[at] * F64(best) { covered += 1 }
    }
  }

  expect covered >= 1880  // This is 95%, less two standard errors of the simulation.
}

// No group can lift a bound above `bound_by_own_votes`, so these two tests hold in any group.
test "a success rate's bound holds about 95% of the time, whatever the rate" {
  for votes in 1..=100 { expect_coverage(votes, best: 1, low: 0, high: 1) }
  for votes in [200, 1000] { expect_coverage(votes, best: 1, low: 0, high: 1) }
}

test "a bound holds about 95% of the time for an item whose votes are any mix of two ratings" {
  votes = each(1, 2, 3, 4, 5, 9, 16, 50, 100)
  for high in 1..=4 {
    for low in 0..high { expect_coverage(votes, best: 4, low, high) }
  }
}

// Works out how often the bound is too high, for an item whose votes are each `low` or `high`.
// That's likeliest when its quality is just under one of the bounds that it can get, so each of
// those is tried.
fn expect_coverage(votes: Int, best: Int, low: Int, high: Int) {
  bounds = List.filled_by(votes + 1, highs => {
    var counts = List.filled(best + 1, 0)
    counts[low] = votes - highs
    counts[high] = highs
    F64(bound_by_own_votes(tally_of(counts, worst: 0)))
  })

  for quality in bounds.filter(bound => bound > F64(low)) {
    rate = (quality - F64(low)) / F64(high - low)
    var held = 0.0
    for highs, chance in binomial(votes, rate) {
      if bounds[highs] < quality { held += chance }
    }

    expect held >= 0.948
  }
}

// The chance of each number of successes, from 0 up.
fn binomial(trials: Int, rate: F64) -> List<F64> {
  var chances = List<F64>(), log_chance = F64(trials) * (1.0 - rate).ln()
  for successes in 0..=trials {
    chances.push(log_chance.exp())
    log_chance += (F64(trials - successes) / F64(successes + 1) * rate / (1.0 - rate)).ln()
  }

  chances
}

expect binomial(3, 0.2).map(chance => chance.to_fixed(3)) == ["0.512", "0.384", "0.096", "0.008"]
